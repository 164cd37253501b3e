// The means and the covariance of a histogram's offsets, which are most of the work of a fit.
//
// Beside a spike, many cells have so faint a share that adding their terms would leave each sum as
// it is. They're skipped whenever the sums so far are large enough to be sure of that.
import ./density { Density }
import ./linear { Matrix, Vector, lanes, rest }
import ./mesh { Mesh }
import ./moments { max_powers }

const faint_share = 1e-25

// If the targets can be matched at all, an offset is at most about 2, and so is its distance from
// its mean. So a faint term is under 2^-55 of this, and one under 2^-54 of a sum is rounded away.
const absorbing_sum = 2e-8

// Working out a batch of terms ahead of their use is faster than using each at once.
const batch_size = 12

data Run { start: Size, end: Size, is_faint: Bool }

// A cell adds weighted[row] * centered[column] to the covariance.
data Term { centered: Vector, weighted: Vector }

// Its lists are reused from one step to the next.
pub type Statistics {
  // How far each of the histogram's means is from its target.
  pub readonly misses: Vector = [0.0; max_powers],
  // These two are about the density's list of cells.
  runs: List<Run> = [],
  shares: List<F64> = [],
  terms: List<Term>,
}
  claim @terms.size == batch_size

// Whether its runs are among the density's cells.
pub spec fn Statistics.is_within(self, density: Density) -> Bool {
  density.size <= @shares.size and end_by(@runs, density.size)
}

spec fn end_by(runs: [Run], end: Int) -> Bool {
  every run in runs { run.start <= run.end <= end }
}

pub fn Statistics.of(density: Density, mesh: Mesh) -> Statistics {
  proved require density.covers(mesh)

  claim result.is_within(density)

  blank = Term { centered: [0.0; max_powers], weighted: [0.0; max_powers] }
  var statistics = Statistics { terms: List.filled(batch_size, blank) }
  statistics.update(density, mesh)
  statistics
}

pub fn Statistics.update(edit self, density: Density, mesh: Mesh) {
  proved require density.covers(mesh)

  claim @is_within(density)

  @find_runs(density)
  @misses = @sum_offsets(density, mesh)
}

simd fn Statistics.find_runs(edit self, density: Density) {
  proved require density.size + lanes <= density.masses.size

  claim @is_within(density)

  (size, total) = (density.size, density.total)
  @shares.grow_to(density.masses.size, 0.0)
  @runs.clear()
  var start: Size = 0, is_faint = false
  for at in 0..size by lanes {
    invariant start <= min(at, size) and end_by(@runs, size)

    masses = density.masses[at..at + lanes]
    edit shares = @shares[at..at + lanes]
    var row = [0.0; lanes], faint: u8 = 0
    for lane in 0..lanes { row[lane] = masses[lane] }
    for lane in 0..lanes {
      faint |= if row[lane] < faint_share * total { u8(1) << lane } else { 0 }
    }

    for lane in 0..lanes { shares[lane] = row[lane] / total }

    var changes = faint ^ ((faint <<% 1) | u8(is_faint))
    while changes != 0 {
      invariant start <= min(at + changes.trailing_zeros(), size) and end_by(@runs, size)

      // The last row is filled out with cells that aren't listed.
      end = at + changes.trailing_zeros()
      if end > size { break }
      changes &= changes - 1
      @runs.push(Run { start, end, is_faint })
      (start, is_faint) = (end, not is_faint)
    }
  }

  @runs.push(Run { start, end: size, is_faint })
}

// Has a bit for each sum that a faint term might change.
inline fn small_sums<n>(sums: [F64; n]) -> u8 {
  claim (result == 0) == absorbs(sums)

  var small: u8 = 0
  for k in 0..n {
    small |= if sums[k].abs() >= absorbing_sum { 0 } else { u8(1) << k }
  }

  small
}

spec fn absorbs(sums: [F64]) -> Bool {
  every sum in sums { sum.abs() >= absorbing_sum }
}

// Whether no faint term could change any part of the covariance.
inline fn all_absorb(
  top: [[F64; lanes]; max_powers],
  bottom: [[F64; lanes]; rest],
  corner: [[F64; rest]; rest],
) -> Bool {
  claim result
    == ((every column in top { absorbs(column) })
      and (every row in bottom { absorbs(row) })
      and (every row in corner { absorbs(row) }))

  var small: u8 = 0
  for column in 0..max_powers { small |= small_sums(top[column]) }
  for row in 0..rest { small |= small_sums(bottom[row]) | small_sums(corner[row]) }
  small == 0
}

// Each addition waits for the last, and is quicker on these short vectors than on a row.
simd fn Statistics.sum_offsets(self, density: Density, mesh: Mesh) -> Vector {
  proved require density.covers(mesh) and @is_within(density)

  var first = [0.0; 4], second = [0.0; 4], tail = [0.0; rest]
  for run in @runs {
    if run.is_faint and (small_sums(first) | small_sums(second) | small_sums(tail)) == 0 {
      continue
    }

    slots = density.slots[run.start..run.end]
    for cell, share in @shares[run.start..run.end] {
      offsets = mesh.cells[slots[cell]].offsets
      for k in 0..4 { first[k] += share * offsets[k] }
      for k in 0..4 { second[k] += share * offsets[4 + k] }
      for k in 0..rest { tail[k] += share * offsets[lanes + k] }
    }
  }

  var sums = [0.0; max_powers]
  for k in 0..4 { sums[k] = first[k] }
  for k in 0..4 { sums[4 + k] = second[k] }
  for k in 0..rest { sums[lanes + k] = tail[k] }
  sums
}

// Rounding makes this slightly asymmetric, and the fit's path depends on both of its halves.
pub simd fn Statistics.covariance(edit self, density: Density, mesh: Mesh) -> Matrix {
  proved require density.covers(mesh) and @is_within(density)

  misses = @misses

  // These fit in registers: the top of each column, the left of the other rows, and the corner.
  var top = [[0.0; lanes]; max_powers], bottom = [[0.0; lanes]; rest], corner = [[0.0; rest]; rest]
  for run in @runs {
    if run.is_faint and all_absorb(top, bottom, corner) { continue }

    for start in run.start..run.end by batch_size {
      end = min(start + batch_size, run.end)
      (shares, slots) = (@shares[start..end], density.slots[start..end])
      edit terms = @terms[..end - start]
      for cell, edit term in terms {
        term.work_out(mesh.cells[slots[cell]].offsets, misses, shares[cell])
      }

      for term in terms {
        for column in 0..max_powers {
          for k in 0..lanes { top[column][k] += term.centered[column] * term.weighted[k] }
        }

        for row in 0..rest {
          for k in 0..lanes {
            bottom[row][k] += term.centered[k] * term.weighted[lanes + row]
          }

          weight = term.weighted[lanes + row]
          for k in 0..rest { corner[row][k] += term.centered[lanes + k] * weight }
        }
      }
    }
  }

  var covariance = [[0.0; max_powers]; max_powers]
  for column in 0..max_powers {
    for k in 0..lanes { covariance[column][k] = top[column][k] }
  }

  for row in 0..rest {
    for k in 0..lanes { covariance[k][lanes + row] = bottom[row][k] }
    for k in 0..rest { covariance[lanes + k][lanes + row] = corner[row][k] }
  }

  covariance
}

inline fn Term.work_out(edit self, offsets: Vector, misses: Vector, share: F64) {
  var head = [0.0; lanes], tail = [0.0; rest]
  for k in 0..lanes { head[k] = offsets[k] - misses[k] }
  for k in 0..rest { tail[k] = offsets[lanes + k] - misses[lanes + k] }
  for k in 0..lanes { @centered[k] = head[k] }
  for k in 0..rest { @centered[lanes + k] = tail[k] }
  for k in 0..lanes { @weighted[k] = share * head[k] }
  for k in 0..rest { @weighted[lanes + k] = share * tail[k] }
}
