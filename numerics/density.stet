// The histogram that some weights give. Every sum over its cells is added from left to right, so
// the results don't depend on the width of a vector.
//
// A cell's level is the log of its density, before scaling. In a fit with spikes most levels are so
// low that the cell has no mass, and only the other cells, the live ones, are listed.
import ./linear { Vector, dot, lanes }
import ./mesh { Block, Mesh, Slot, are_places, are_slots, max_cell_count, open_gaps }
import ./moments { max_powers }

// A level this far below the peak counts for nothing, and would lead to slow subnormals.
const least_height = -200.0

const least_cell_width = 1e-13

// The cells from start to end in the mesh's order, which are listed from listed_at on.
data Span { start: Size, end: Size, listed_at: Size }

// How many of the cells before it aren't listed.
fn Span.skipped(self) -> Int { @start - @listed_at }

// Its lists are reused from one step to the next.
pub type Density {
  pub readonly weights: Vector = [0.0; max_powers],
  levels_by_slot: List<F64> = [],
  peak: F64 = 0.0,
  // Each span has some live cells, and the cell on either side of them.
  spans: List<Span> = [],
  old_spans: List<Span> = [],
  // How many cells are listed. The lists go on with cells that have no mass, to fill their rows.
  pub readonly size: Size = 0,
  pub readonly slots: List<Slot> = [],
  // A cell's share is its mass over the total.
  pub readonly masses: List<F64> = [],
  pub readonly total: F64 = 0.0,
  // Splitting cells leaves these two out of date.
  levels: List<F64> = [],
  widths: List<F64> = [],
  // The cells to split, by their places in the lists, and in the mesh.
  coarse_cells: List<Size> = [],
  coarse_places: List<Size> = [],
}
  claim @levels_by_slot.size == @slots.size and @masses.size == @slots.size
  claim @levels.size == @slots.size and @widths.size == @slots.size

// Whether all that it lists is in the mesh. That stays true as the mesh grows.
pub spec fn Density.is_within(self, mesh: Mesh) -> Bool {
  are_slots(@slots, mesh.size()) and end_by(@spans, mesh.size())
}

// Whether it also has room for the whole mesh, and a row after that.
pub spec fn Density.covers(self, mesh: Mesh) -> Bool {
  @is_within(mesh) and @size <= mesh.size() and mesh.size() + lanes <= @masses.size
}

// Whether the spans also say where each listed cell is, as they do until a cell is split.
pub spec fn Density.is_fresh(self, mesh: Mesh) -> Bool {
  @covers(mesh) and are_listed(@spans, @size, mesh.size())
}

spec fn end_by(spans: [Span], end: Int) -> Bool {
  every span in spans { span.end <= end }
}

// Whether the spans list this many of the cells before end, in order.
spec fn are_listed(spans: [Span], size: Int, end: Int) -> Bool {
  (size == 0 or (spans.size > 0 and spans[0].listed_at == 0))
    and (every span in spans {
      span.start <= span.end
        and 0 <= span.skipped() <= end - size
        and span.end - span.skipped() <= size
    })
    and every later in 0..spans.size {
      every earlier in 0..later { spans[earlier].skipped() <= spans[later].skipped() }
    }
}

pub fn Density.flat(mesh: Mesh) -> Density {
  claim result.is_fresh(mesh)

  var density = Density {}
  density.set_weights(mesh, [0.0; max_powers])
  density
}

pub fn Density.set_weights(edit self, mesh: Mesh, weights: Vector) {
  proved require @is_within(mesh)

  claim @is_fresh(mesh)

  @weights = weights
  @make_room(mesh)
  edit levels = @levels_by_slot[..mesh.blocks.size * lanes]
  @peak = work_out_levels(mesh.blocks, weights, edit levels)
  live = mesh.size() - count_dead(levels, @peak)

  // The live cells are nearly always found where they were.
  swap(edit @spans, edit @old_spans)
  if @list_live_cells(mesh) < live {
    @old_spans = [Span { start: 0, end: mesh.size(), listed_at: 0 }]
    _ = @list_live_cells(mesh)
  }

  @levels[@size..@size + lanes].fill(@peak)
  @widths[@size..@size + lanes].fill(0.0)
  end = @size.round_up(lanes)
  @total = work_out_masses(@levels[..end], @widths[..end], @peak, edit @masses[..end])
  @masses[end] = 0.0
}

fn Density.make_room(edit self, mesh: Mesh) {
  if @slots.size >= mesh.size() + lanes { return }
  room = mesh.size() + mesh.size() / 2
  @levels_by_slot.grow_to(room, 0.0)
  @slots.grow_to(room, 0)
  @masses.grow_to(room, 0.0)
  @levels.grow_to(room, 0.0)
  @widths.grow_to(room, 0.0)
}

// Before scaling, the shares added up to e to the power of this.
pub fn Density.log_total(self) -> F64 { @peak + @total.ln() }

// Every cell's share, from left to right. No cell may have been split since the weights were set.
pub fn Density.shares(self, mesh: Mesh) -> List<F64> {
  proved require @is_fresh(mesh)

  var shares = List.filled(mesh.size(), 0.0)
  for span in @spans {
    for at, edit share in shares[span.start..span.end] {
      share = @masses[span.listed_at + at] / @total
    }
  }

  shares
}

// Returns the highest level.
simd fn work_out_levels(blocks: [Block], weights: Vector, edit levels: [F64]) -> F64 {
  require levels.size == blocks.size * lanes

  var peaks = [-F64.infinity(); lanes]
  for at, block in blocks {
    var row = [0.0; lanes]
    for lane in 0..lanes { row[lane] = block[0][lane] * weights[0] }
    for k in 1..max_powers {
      for lane in 0..lanes { row[lane] += block[k][lane] * weights[k] }
    }

    for lane in 0..lanes { peaks[lane] = higher(row[lane], peaks[lane]) }
    for lane in 0..lanes { levels[at * lanes + lane] = row[lane] }
  }

  low_half = higher(higher(peaks[0], peaks[1]), higher(peaks[2], peaks[3]))
  higher(low_half, higher(higher(peaks[4], peaks[5]), higher(peaks[6], peaks[7])))
}

// It's b if a is NaN. Unlike max, this is one instruction.
fn higher(a: F64, b: F64) -> F64 {
  if a > b { a } else { b }
}

// An unused slot's level is NaN, so it isn't counted as dead.
fn is_dead(level: F64, peak: F64) -> Bool { level - peak < least_height }

simd fn count_dead(levels: [F64], peak: F64) -> Int {
  claim 0 <= result <= levels.size

  var count = 0, at: Size = 0
  while at + lanes <= levels.size {
    var dead: u8 = 0
    for lane in 0..lanes {
      dead |= if is_dead(levels[at + lane], peak) { u8(1) << lane } else { 0 }
    }

    count += dead.count_ones()
    at += lanes
  }

  count
}

// Lists each stretch of live cells that overlaps an old span. Returns how many live cells it found.
fn Density.list_live_cells(edit self, mesh: Mesh) -> Int {
  proved require are_slots(@slots, mesh.size()) and end_by(@old_spans, mesh.size())
  proved require mesh.size() + lanes <= @masses.size

  claim @is_fresh(mesh)

  @spans.clear()
  @size = 0
  var live = 0, done: Size = 0
  for at in 0..@old_spans.size {
    invariant @has_listed(mesh, done) and -done <= live <= done

    old_span = @old_spans[at]
    var place = max(done, old_span.start)
    while place < old_span.end {
      invariant @has_listed(mesh, done) and -done <= live <= done <= place

      if @is_dead_at(mesh, place) {
        place += 1
        continue
      }

      var first = place
      while first > done and not @is_dead_at(mesh, first - 1) { first -= 1 }
      done = @list_span(mesh, max(done, first - 1), place)
      live += done - first - Int(@is_dead_at(mesh, done - 1))
      place = done
    }
  }

  live
}

spec fn Density.has_listed(self, mesh: Mesh, done: Int) -> Bool {
  @covers(mesh) and @size <= done <= mesh.size() and are_listed(@spans, @size, done)
}

fn Density.is_dead_at(self, mesh: Mesh, place: Int) -> Bool {
  proved require 0 <= place < mesh.size() <= @levels_by_slot.size

  is_dead(@levels_by_slot[mesh.order[place]], @peak)
}

// Lists the cells from start to the first dead one after live_place, and returns the span's end.
inline fn Density.list_span(edit self, mesh: Mesh, start: Size, live_place: Size) -> Size {
  require start <= live_place < mesh.size()
  proved require @has_listed(mesh, start)

  claim result > live_place
  claim @has_listed(mesh, result)

  (order, levels_by_slot, peak) = (mesh.order[start..], @levels_by_slot[..mesh.cells.size], @peak)
  edit slots = @slots[@size..][..order.size]
  edit levels = @levels[@size..][..order.size]
  edit widths = @widths[@size..][..order.size]

  var end = mesh.size()
  for at, slot in order {
    level = levels_by_slot[slot]
    (slots[at], levels[at], widths[at]) = (slot, level, mesh.cells[slot].width())
    if is_dead(level, peak) and start + at > live_place {
      end = start + at + 1
      break
    }
  }

  @spans.push(Span { start, end, listed_at: @size })
  @size += end - start
  end
}

inline fn mass_of(height: F64, width: F64) -> F64 {
  scale = higher(least_height, height).exp()
  if height < least_height { 0.0 } else { scale * width }
}

// Returns their total.
simd fn work_out_masses(levels: [F64], widths: [F64], peak: F64, edit masses: [F64]) -> F64 {
  require widths.size == levels.size, masses.size == levels.size

  var total = 0.0, at: Size = 0
  while at + lanes <= levels.size {
    var heights = [0.0; lanes], row = [0.0; lanes]
    for lane in 0..lanes { heights[lane] = levels[at + lane] - peak }
    for lane in 0..lanes { row[lane] = higher(least_height, heights[lane]) }

    // The compiler has a faster exp for a loop that does nothing else.
    for lane in 0..lanes { row[lane] = row[lane].exp() }

    // Adding up the last pass's masses fills the time while exp waits.
    if at >= lanes {
      for lane in 0..lanes { total += masses[at - lanes + lane] }
    }

    for lane in 0..lanes { row[lane] *= widths[at + lane] }
    for lane in 0..lanes {
      row[lane] = if heights[lane] < least_height { 0.0 } else { row[lane] }
    }

    for lane in 0..lanes { masses[at + lane] = row[lane] }
    at += lanes
  }

  for mass in masses.last_items(lanes) { total += mass }
  total
}

fn sum_in_order(masses: [F64]) -> F64 {
  var total = 0.0, at: Size = 0
  while at + lanes <= masses.size {
    for lane in 0..lanes { total += masses[at + lane] }
    at += lanes
  }

  total
}

// Halves the cells beside each large jump in the density. Returns whether there were any.
pub fn Density.split_coarse_cells(edit self, edit mesh: Mesh) -> Bool {
  proved require @is_fresh(mesh) and mesh.size() < max_cell_count

  claim @covers(mesh) and (result or @is_fresh(mesh))

  @find_coarse_cells()
  if @coarse_cells.is_empty() { return false }

  @coarse_places.clear()
  for at, cell in @coarse_cells {
    invariant @coarse_places.size == at and are_places(@coarse_places, mesh.size())
    invariant at == 0 or @coarse_places[at - 1] == place_of(@spans, @coarse_cells[at - 1])

    @coarse_places.push(place_of(@spans, cell))
  }

  mesh.split(@coarse_places)
  if not @split_masses(mesh) { @set_weights(mesh, @weights) }
  true
}

// Where a listed cell is in the mesh's order.
fn place_of(spans: [Span], cell: Size) -> Int {
  proved require spans.size > 0 and spans[0].listed_at == 0

  at = spans.find_last_where(span => span.listed_at <= cell) else never
  cell + spans[at].skipped()
}

simd fn Density.find_coarse_cells(edit self) {
  proved require @size + lanes <= @masses.size

  claim are_places(@coarse_cells, @size)

  @coarse_cells.clear()

  // This lets through a few more jumps than is_steep does, but needs no division.
  bound = 0.999e-3 * @total
  for at in 0..@size by lanes {
    invariant are_places(@coarse_cells, min(at + 1, @size))

    (levels, masses) = (@levels[at..=at + lanes], @masses[at..=at + lanes])
    var steepness = [0.0; lanes], suspects: u8 = 0
    for lane in 0..lanes {
      jump = (levels[lane + 1] - levels[lane]).abs()
      steepness[lane] = higher(masses[lane + 1], masses[lane]) * higher(0.5 * jump, jump.powi(4))
    }

    for lane in 0..lanes {
      suspects |= if steepness[lane] < bound { 0 } else { u8(1) << lane }
    }

    while suspects != 0 {
      invariant are_places(@coarse_cells, min(at + suspects.trailing_zeros() + 1, @size))

      cell = at + suspects.trailing_zeros()
      if cell + 1 >= @size { break }
      suspects &= suspects - 1
      prove cell < at + suspects.trailing_zeros() <= at + lanes
      jump = (@levels[cell + 1] - @levels[cell]).abs()
      if not is_steep(jump, max(@masses[cell + 1], @masses[cell]) / @total) { continue }

      // If one cell is much wider, the jump is its doing.
      (before, after) = (@widths[cell], @widths[cell + 1])
      if before > max(0.6 * after, least_cell_width) and @coarse_cells.last() != cell {
        @coarse_cells.push(cell)
      }

      if after > max(0.6 * before, least_cell_width) { @coarse_cells.push(cell + 1) }
    }
  }
}

// The first test keeps the bulk accurate. The second finds thin tails and hidden spikes.
fn is_steep(jump: F64, share: F64) -> Bool {
  not (share * jump < 2e-3 and share * jump.powi(4) < 1e-3)
}

// Works out the masses of the new halves. Returns false if the peak may have moved, since that
// changes all the others too.
fn Density.split_masses(edit self, mesh: Mesh) -> Bool {
  proved require @is_within(mesh) and @size + @coarse_cells.size <= mesh.size()
  proved require are_places(@coarse_cells, @size) and @coarse_places.size == @coarse_cells.size
  proved require are_places(@coarse_places, mesh.size() - @coarse_places.size)

  claim @covers(mesh)

  @make_room(mesh)
  open_gaps(edit @slots, @size, @coarse_cells)
  open_gaps(edit @masses, @size, @coarse_cells)
  @size += @coarse_cells.size
  for earlier, cell in @coarse_cells {
    if @levels[cell] == @peak { return false }
    for half in earlier..=earlier + 1 {
      slot = mesh.order[@coarse_places[earlier] + half]
      level = dot(mesh.cells[slot].offsets, @weights)
      if not level <= @peak { return false }
      @slots[cell + half] = slot
      @masses[cell + half] = mass_of(level - @peak, mesh.cells[slot].width())
    }
  }

  @masses[@size..@size + lanes].fill(0.0)
  @total = sum_in_order(@masses[..@size.round_up(lanes)])
  true
}
