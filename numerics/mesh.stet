// The cells of a histogram on -1..1, laid out for vector code.
import math { pi }

import ./ball { Ball }
import ./linear { Vector, lanes }
import ./moments { max_powers }

const first_cell_count = 128

// The cells are narrowest at the ends, where the polynomials change fastest.
const first_edges: List<F64> =
  List.filled_by(first_cell_count + 1, at => -(pi * F64(at) / F64(first_cell_count)).cos())

const first_means: List<Vector> = List.filled_by(
  first_cell_count,
  at => chebyshev_means([first_edges[at]], [first_edges[at + 1]])[0],
)

// Where a cell is kept. Cells aren't kept in order, so that a split doesn't have to move them.
pub type Slot = u32

// offsets[k] is the mean of T(k + 1) over the cell, less its target. It's 0 if there's no target.
pub data Cell { offsets: Vector, left: F64, right: F64 }

pub fn Cell.width(self) -> F64 { @right - @left }

// The offsets of a row of slots: block[k][lane] is one cell's kth. It's NaN if the slot is unused.
pub type Block = [[F64; lanes]; max_powers]

const unused_block: Block = [[F64.nan(); lanes]; max_powers]

pub type Mesh {
  targets: [Ball],
  // The cells' slots, from left to right.
  pub readonly order: List<Slot>,
  pub readonly cells: List<Cell>,
  pub readonly blocks: List<Block>,
}

pub fn Mesh.new(targets: [Ball]) -> Mesh {
  var mesh = Mesh { targets, order: [], cells: [], blocks: [] }
  mesh.order.reserve(2 * first_cell_count)
  mesh.cells.reserve(2 * first_cell_count)
  mesh.blocks.reserve(2 * first_cell_count / lanes)
  for at, means in first_means {
    mesh.order.push(mesh.add(cell_of(first_edges[at], first_edges[at + 1], means, targets)))
  }

  mesh
}

pub fn Mesh.size(self) -> Size { @order.size }

pub fn Mesh.edges(self) -> List<F64> { @order.map(slot => @cells[slot].left) + [1.0] }

// Halves the cell at each of these places, which have to be in order.
pub simd fn Mesh.split(edit self, places: [Size]) {
  old_size = @size()
  @order.grow_by(places.size, 0)
  open_gaps(edit @order, old_size, places)
  for earlier, place in places {
    slot = @order[place + earlier]
    Cell { left, right, .. } = @cells[slot]
    middle = (left + right) / 2.0
    means = chebyshev_means([left, middle], [middle, right])
    first = cell_of(left, middle, means[0], @targets)
    second = cell_of(middle, right, means[1], @targets)
    @cells[slot] = first
    @copy_to_block(slot)
    @order[place + earlier + 1] = @add(second)
  }
}

// Moves the first few items apart, so that the one at each of these places is there twice.
pub fn open_gaps<T: Plain>(edit items: [T], size: Size, places: [Size]) {
  var end = size
  for earlier, place in reverse places {
    item = items[place]
    items.copy_items(place, place + earlier + 1, end - place)
    items[place + earlier] = item
    end = place
  }
}

inline fn Mesh.add(edit self, cell: Cell) -> Slot {
  slot = Slot(@cells.size)
  if slot % lanes == 0 { @blocks.push(unused_block) }
  @cells.push(cell)
  @copy_to_block(slot)
  slot
}

inline fn Mesh.copy_to_block(edit self, slot: Slot) {
  offsets = @cells[slot].offsets
  edit block = @blocks[slot / lanes]
  for k in 0..max_powers { block[k][slot % lanes] = offsets[k] }
}

inline fn cell_of(left: F64, right: F64, means: Vector, targets: [Ball]) -> Cell {
  var offsets = [0.0; max_powers]
  for k in 0..max_powers {
    if k < targets.size { offsets[k] = means[k] - targets[k].middle }
  }

  Cell { offsets, left, right }
}

// The mean of each T(k + 1) over each of a few cells, which are worked out side by side.
inline fn chebyshev_means<n>(left: [F64; n], right: [F64; n]) -> [Vector; n] {
  // Each slope is (T(k)(right) - T(k)(left)) / (right - left). That subtraction would cancel in a
  // narrow cell, and this recurrence doesn't.
  var slope = [1.0; n], last_slope = [0.0; n], at_left = copy left, last_at_left = [1.0; n]

  // The integral of T(k) is (T(k + 1) / (k + 1) - T(k - 1) / (k - 1)) / 2.
  var means = [[0.0; max_powers]; n], term = [1.0; n], last_term = [0.0; n]
  for k in 1..=max_powers {
    for at in 0..n {
      next_slope = 2.0 * (right[at] * slope[at] + at_left[at]) - last_slope[at]
      next_at_left = 2.0 * left[at] * at_left[at] - last_at_left[at]
      next_term = next_slope / F64(k + 1)
      means[at][k - 1] = (next_term - last_term[at]) / 2.0
      (last_slope[at], slope[at]) = (slope[at], next_slope)
      (last_at_left[at], at_left[at]) = (at_left[at], next_at_left)
      (last_term[at], term[at]) = (term[at], next_term)
    }
  }

  means
}
