// The histogram that some weights give. Every sum over its cells is added from left to right, so
// the results don't depend on the width of a vector.
import ./linear { Vector, dot, lanes }
import ./mesh { Mesh, open_gaps }
import ./moments { max_powers }

// A level this far below the peak counts for nothing, and would lead to slow subnormals.
const least_level = -200.0

const least_cell_width = 1e-13

// Its lists are reused from one step to the next.
pub type Density {
  pub readonly weights: Vector = [0.0; max_powers],
  // A cell's level is the log of its density, before scaling. Splitting cells spoils these.
  levels: List<F64> = [],
  peak: F64 = 0.0,
  // A cell's share is its mass over the total.
  pub readonly masses: List<F64> = [],
  pub readonly total: F64 = 0.0,
  // The first cell of each row that has any mass, or that comes just before a cell that does.
  pub readonly live_rows: List<Size> = [],
  coarse_cells: List<Size> = [],
}

pub fn Density.flat(mesh: Mesh) -> Density {
  var density = Density {}
  density.set_weights(mesh, [0.0; max_powers])
  density
}

pub fn Density.set_weights(edit self, mesh: Mesh, weights: Vector) {
  @weights = weights
  @levels.grow_to(mesh.edges.size, 0.0)
  @masses.grow_to(mesh.edges.size, 0.0)

  end = mesh.rows() * lanes
  @peak = work_out_levels(mesh, weights, edit @levels[..end])
  @levels[end] = @levels[end - 1]

  peak = @peak
  find_live_rows(@levels[..=end], edit @live_rows, level => not level - peak < least_level)
  @masses[..=end].fill(0.0)
  work_out_masses(@levels, @peak, mesh.edges, @live_rows, edit @masses)
  @total = sum_of_rows(@masses, @live_rows)
}

// Before scaling, the shares added up to e to the power of this.
pub fn Density.log_total(self) -> F64 { @peak + @total.ln() }

pub fn Density.shares(self, mesh: Mesh) -> List<F64> {
  @masses[..mesh.size].map(mass => mass / @total)
}

// Returns the highest level.
simd fn work_out_levels(mesh: Mesh, weights: Vector, edit levels: [F64]) -> F64 {
  var peaks = [-F64.infinity(); lanes], at: Size = 0
  while at + lanes <= levels.size {
    var row = [0.0; lanes]
    column0 = mesh.columns[0][at..at + lanes]
    for lane in 0..lanes { row[lane] = column0[lane] * weights[0] }
    for k in 1..max_powers {
      column = mesh.columns[k][at..at + lanes]
      for lane in 0..lanes { row[lane] += column[lane] * weights[k] }
    }

    for lane in 0..lanes { peaks[lane] = higher(row[lane], peaks[lane]) }
    for lane in 0..lanes { levels[at + lane] = row[lane] }
    at += lanes
  }

  var peak = peaks[0]
  for lane in 1..lanes { peak = higher(peaks[lane], peak) }
  peak
}

// This is one instruction, unlike max, which has to pass on a NaN.
fn higher(a: F64, b: F64) -> F64 {
  if a > b { a } else { b }
}

simd fn find_live_rows(cells: [F64], edit rows: List<Size>, is_live: fn(F64) -> Bool) {
  rows.grow_to(cells.size / lanes, 0)
  var found = 0, at: Size = 0
  while at + lanes < cells.size {
    var live = u8(is_live(cells[at + lanes]))
    for lane in 0..lanes {
      live |= if is_live(cells[at + lane]) { u8(1) << lane } else { 0 }
    }

    rows[found] = at
    found += Int(live != 0)
    at += lanes
  }

  rows.truncate(found)
}

inline fn mass_of(height: F64, width: F64) -> F64 {
  scale = higher(least_level, height).exp()
  if height < least_level { 0.0 } else { scale * width }
}

simd fn work_out_masses(levels: [F64], peak: F64, edges: [F64], rows: [Size], edit masses: [F64]) {
  for at in rows {
    (row, bounds) = (levels[at..at + lanes], edges[at..=at + lanes])
    edit out = masses[at..at + lanes]
    var found = [0.0; lanes]
    for lane in 0..lanes {
      found[lane] = mass_of(row[lane] - peak, bounds[lane + 1] - bounds[lane])
    }

    for lane in 0..lanes { out[lane] = found[lane] }
  }
}

fn sum_of_rows(masses: [F64], rows: [Size]) -> F64 {
  var total = 0.0
  for at in rows {
    row = masses[at..at + lanes]
    for lane in 0..lanes { total += row[lane] }
  }

  total
}

// Halves the cells beside each large jump in the density. Returns whether there were any.
pub fn Density.split_coarse_cells(edit self, edit mesh: Mesh) -> Bool {
  @find_coarse_cells(mesh)
  if @coarse_cells.is_empty() { return false }

  old_size = mesh.size
  mesh.split(@coarse_cells)
  if not @split_masses(mesh, old_size) { @set_weights(mesh, @weights) }
  true
}

simd fn Density.find_coarse_cells(edit self, mesh: Mesh) {
  @coarse_cells.clear()

  // This lets through a few more jumps than is_steep does, but needs no division.
  bound = 0.999e-3 * @total
  for at in @live_rows {
    (levels, masses) = (@levels[at..=at + lanes], @masses[at..=at + lanes])
    var suspects: u8 = 0
    for lane in 0..lanes {
      jump = (levels[lane + 1] - levels[lane]).abs()
      steepness = higher(masses[lane + 1], masses[lane]) * higher(0.5 * jump, jump.powi(4))
      suspects |= if steepness < bound { 0 } else { u8(1) << lane }
    }

    while suspects != 0 {
      cell = at + suspects.trailing_zeros()
      suspects &= suspects - 1
      jump = (@levels[cell + 1] - @levels[cell]).abs()
      if not is_steep(jump, max(@masses[cell + 1], @masses[cell]) / @total) { continue }

      // If one cell is much wider, the jump is its doing.
      (before, after) = (mesh.width(cell), mesh.width(cell + 1))
      if before > max(0.6 * after, least_cell_width) and @coarse_cells.last() != cell {
        @coarse_cells.push(cell)
      }

      if after > max(0.6 * before, least_cell_width) { @coarse_cells.push(cell + 1) }
    }
  }
}

// The first test keeps the bulk accurate. The second finds thin tails and hidden spikes.
fn is_steep(jump: F64, share: F64) -> Bool {
  not (share * jump < 2e-3 and share * jump.powi(4) < 1e-3)
}

// Works out the masses of the new halves. Returns false if the peak may have moved, since that
// changes all the others too.
fn Density.split_masses(edit self, mesh: Mesh, old_size: Size) -> Bool {
  @masses.grow_to(mesh.edges.size, 0.0)
  open_gaps(edit @masses, old_size, @coarse_cells)
  for earlier, cell in @coarse_cells {
    if @levels[cell] == @peak { return false }
    for half in cell + earlier..=cell + earlier + 1 {
      level = dot(mesh.offsets[mesh.slots[half]], @weights)
      if not level <= @peak { return false }
      @masses[half] = mass_of(level - @peak, mesh.width(half))
    }
  }

  end = mesh.rows() * lanes
  @masses[mesh.size..=end].fill(0.0)
  find_live_rows(@masses[..=end], edit @live_rows, mass => mass != 0.0)
  @total = sum_of_rows(@masses, @live_rows)
  true
}
