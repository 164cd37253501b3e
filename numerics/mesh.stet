// The cells of a histogram on -1..1, laid out for vector code.
import math { pi }

import ./ball { Ball }
import ./linear { Vector, lanes }
import ./moments { max_powers }

const first_cell_count = 128

// A mesh isn't split once it has this many cells.
pub const max_cell_count = 20_000

// The cells are narrowest at the ends, where the polynomials change fastest.
const first_edges: List<F64> =
  List.filled_by(first_cell_count + 1, at => -(pi * F64(at) / F64(first_cell_count)).cos())

const first_means: List<Vector> = List.filled_by(
  first_cell_count,
  at => chebyshev_means([first_edges[at]], [first_edges[at + 1]])[0],
)

// Where a cell is kept. Cells aren't kept in order, so that a split doesn't have to move them.
pub type Slot = u32

// offsets[k] is the mean of T(k + 1) over the cell, less its target. It's 0 if there's no target.
pub data Cell { offsets: Vector, left: F64, right: F64 }

pub fn Cell.width(self) -> F64 { @right - @left }

// The offsets of a row of slots: block[k][lane] is one cell's kth. It's NaN if the slot is unused.
pub type Block = [[F64; lanes]; max_powers]

const unused_block: Block = [[F64.nan(); lanes]; max_powers]

pub type Mesh {
  targets: [Ball],
  // The cells' slots, from left to right.
  pub readonly order: List<Slot>,
  pub readonly cells: List<Cell>,
  pub readonly blocks: List<Block>,
}
  claim first_cell_count <= @cells.size <= 2 * max_cell_count and @order.size == @cells.size
  claim fills(@cells.size, @blocks.size)
  claim are_slots(@order, @cells.size)

spec fn fills(cells: Int, blocks: Int) -> Bool { cells <= blocks * lanes < cells + lanes }

pub spec fn are_slots(slots: [Slot], cells: Int) -> Bool {
  every slot in slots { slot < cells }
}

// Whether these are places in a list of this size, in order.
pub spec fn are_places(places: [Size], size: Int) -> Bool {
  places.size <= size
    and (every place in places { place < size })
    and every at in 1..places.size { places[at - 1] < places[at] }
}

pub fn Mesh.new(targets: [Ball]) -> Mesh {
  var order = List<Slot>(), cells = List<Cell>(), blocks = List<Block>()
  order.reserve(2 * first_cell_count)
  cells.reserve(2 * first_cell_count)
  blocks.reserve(2 * first_cell_count / lanes)
  for at, means in first_means {
    cell = cell_of(first_edges[at], first_edges[at + 1], means, targets)
    order.push(add_cell(edit cells, edit blocks, cell))
  }

  Mesh { targets, order, cells, blocks }
}

pub fn Mesh.size(self) -> Size { @order.size }

pub fn Mesh.edges(self) -> List<F64> { @order.map(slot => @cells[slot].left) + [1.0] }

// Halves the cell at each of these places.
pub simd fn Mesh.split(edit self, places: [Size]) {
  proved require @size() < max_cell_count and are_places(places, @size())

  claim @size() == old @order.size + places.size

  old_size = @size()
  @order.grow_by(places.size, 0)
  open_gaps(edit @order, old_size, places)
  for earlier, place in places {
    // The order already has all its gaps, and the cells catch up with it.
    invariant @order.size == old_size + places.size and @cells.size == old_size + earlier

    slot = @order[place + earlier]
    Cell { left, right, .. } = @cells[slot]
    middle = (left + right) / 2.0
    means = chebyshev_means([left, middle], [middle, right])
    first = cell_of(left, middle, means[0], @targets)
    second = cell_of(middle, right, means[1], @targets)
    @cells[slot] = first
    copy_to_block(edit @blocks, slot, first.offsets)
    @order[place + earlier + 1] = add_cell(edit @cells, edit @blocks, second)
  }
}

// Moves the first few items apart, so that the one at each of these places is there twice.
pub fn open_gaps<T: Plain>(edit items: [T], size: Size, places: [Size]) {
  proved require are_places(places, size) and size + places.size <= items.size

  claim every item in items {
    any was in old items { identical(item, was) }
  }

  var end = size
  for earlier, place in reverse places {
    // The items from end on have been moved.
    invariant end == if earlier == places.size { size } else { places[earlier] }

    item = items[place]
    items.copy_items(place, place + earlier + 1, end - place)
    items[place + earlier] = item
    end = place
  }
}

inline fn add_cell(edit cells: List<Cell>, edit blocks: List<Block>, cell: Cell) -> Slot {
  slot = Slot(cells.size)
  if slot % lanes == 0 { blocks.push(unused_block) }
  cells.push(cell)
  copy_to_block(edit blocks, slot, cell.offsets)
  slot
}

inline fn copy_to_block(edit blocks: [Block], slot: Slot, offsets: Vector) {
  edit block = blocks[slot / lanes]
  for k in 0..max_powers { block[k][slot % lanes] = offsets[k] }
}

inline fn cell_of(left: F64, right: F64, means: Vector, targets: [Ball]) -> Cell {
  var offsets = [0.0; max_powers]
  for k in 0..max_powers {
    if k < targets.size { offsets[k] = means[k] - targets[k].middle }
  }

  Cell { offsets, left, right }
}

// The mean of each T(k + 1) over each of a few cells, which are worked out side by side.
inline fn chebyshev_means<n>(left: [F64; n], right: [F64; n]) -> [Vector; n] {
  // Each slope is (T(k)(right) - T(k)(left)) / (right - left). That subtraction would cancel in a
  // narrow cell, and this recurrence doesn't.
  var slope = [1.0; n], last_slope = [0.0; n], at_left = copy left, last_at_left = [1.0; n]

  // The integral of T(k) is (T(k + 1) / (k + 1) - T(k - 1) / (k - 1)) / 2.
  var means = [[0.0; max_powers]; n], term = [1.0; n], last_term = [0.0; n]
  for k in 1..=max_powers {
    for at in 0..n {
      next_slope = 2.0 * (right[at] * slope[at] + at_left[at]) - last_slope[at]
      next_at_left = 2.0 * left[at] * at_left[at] - last_at_left[at]
      next_term = next_slope / F64(k + 1)
      means[at][k - 1] = (next_term - last_term[at]) / 2.0
      (last_slope[at], slope[at]) = (slope[at], next_slope)
      (last_at_left[at], at_left[at]) = (at_left[at], next_at_left)
      (last_term[at], term[at]) = (term[at], next_term)
    }
  }

  means
}
