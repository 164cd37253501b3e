// The cells of a histogram on -1..1, laid out for vector code.
import math { pi }

import ./ball { Ball }
import ./linear { Vector, lanes }
import ./moments { max_powers }

const first_cell_count = 128

// The cells are narrowest at the ends, where the polynomials change fastest.
const first_edges: List<F64> =
  List.filled_by(first_cell_count + 1, at => -(pi * F64(at) / F64(first_cell_count)).cos())

const first_means: List<Vector> =
  List.filled_by(first_cell_count, at => chebyshev_means(first_edges[at], first_edges[at + 1]))

// A cell's kth offset is the mean of T(k + 1) over it, less its target. It's 0 if there's no
// target.
//
// The lists that go from left to right are padded with copies of the last cell that have no width.
// Those change no result, so a loop can take whole rows, and look one cell past them.
pub type Mesh {
  pub readonly size: Size,
  targets: [Ball],
  pub readonly edges: List<F64>,
  // columns[k] has every cell's kth offset.
  pub readonly columns: [List<F64>; max_powers],
  // A cell's offsets are also at offsets[slots[cell]], so that a split doesn't have to move them.
  pub readonly slots: List<u32>,
  pub readonly offsets: List<Vector>,
}

pub fn Mesh.new(targets: [Ball]) -> Mesh {
  offsets = first_means.map(means => less_targets(means, targets))
  var mesh = Mesh {
    size: first_cell_count,
    targets,
    edges: first_edges,
    columns: [List<F64>(); max_powers],
    slots: List.filled_by(first_cell_count, cell => u32(cell)),
    offsets,
  }

  for k, edit column in mesh.columns { column = offsets.map(cell => cell[k]) }
  mesh.make_room()
  mesh.pad()
  mesh
}

pub fn Mesh.rows(self) -> Size { @size.ceil_div(lanes) }

pub fn Mesh.width(self, cell: Int) -> F64 { @edges[cell + 1] - @edges[cell] }

// Halves each of these cells, which have to be in order.
pub fn Mesh.split(edit self, cells: [Size]) {
  old_size = @size
  @size += cells.size
  @make_room()
  open_gaps(edit @edges, old_size + 1, cells)
  open_gaps(edit @slots, old_size, cells)
  for edit column in @columns { open_gaps(edit column, old_size, cells) }

  for earlier, cell in cells {
    left = cell + earlier
    @edges[left + 1] = (@edges[left] + @edges[left + 2]) / 2.0
    @slots[left + 1] = u32(@offsets.size)
    @offsets.push([0.0; max_powers])
    @work_out_offsets(left)
    @work_out_offsets(left + 1)
  }

  @pad()
}

// Moves the first few items apart, to leave a gap after each of these cells.
pub fn open_gaps<T: Plain>(edit items: [T], size: Size, cells: [Size]) {
  var end = size
  for earlier, cell in reverse cells {
    items.copy_items(cell, cell + earlier + 1, end - cell)
    items[cell + earlier] = items[cell]
    end = cell
  }
}

fn Mesh.work_out_offsets(edit self, cell: Int) {
  offsets = less_targets(chebyshev_means(@edges[cell], @edges[cell + 1]), @targets)
  @offsets[@slots[cell]] = offsets
  for k, edit column in @columns { column[cell] = offsets[k] }
}

fn Mesh.make_room(edit self) {
  if @slots.size > @rows() * lanes { return }
  room = 2 * @rows() * lanes
  @edges.grow_to(room, 0.0)
  @slots.grow_to(room, 0)
  for edit column in @columns { column.grow_to(room, 0.0) }
}

fn Mesh.pad(edit self) {
  last = @size - 1
  @edges[@size..@size + lanes].fill(@edges[@size])
  @slots[@size..@size + lanes].fill(@slots[last])
  for edit column in @columns { column[@size..@size + lanes].fill(column[last]) }
}

inline fn less_targets(means: Vector, targets: [Ball]) -> Vector {
  var offsets = [0.0; max_powers]
  for k, target in targets { offsets[k] = means[k] - target.middle }
  offsets
}

// The mean of each T(k + 1) from left to right.
fn chebyshev_means(left: F64, right: F64) -> Vector {
  // slopes[k] is (T(k)(right) - T(k)(left)) / (right - left). That subtraction would cancel in a
  // narrow cell, and this recurrence doesn't.
  var slopes = [0.0; max_powers + 2], previous = 1.0, at_left = left
  slopes[1] = 1.0
  for k in 1..=max_powers {
    slopes[k + 1] = 2.0 * (right * slopes[k] + at_left) - slopes[k - 1]
    (previous, at_left) = (at_left, 2.0 * left * at_left - previous)
  }

  // The integral of T(k) is (T(k + 1) / (k + 1) - T(k - 1) / (k - 1)) / 2.
  var means = [0.0; max_powers], lower_term = 0.0, middle_term = 1.0
  for k in 1..=max_powers {
    upper_term = slopes[k + 1] / F64(k + 1)
    means[k - 1] = (upper_term - lower_term) / 2.0
    (lower_term, middle_term) = (middle_term, upper_term)
  }

  means
}
