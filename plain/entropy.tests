// The fit, written for clarity. numerics/entropy.stet has to give the same histogram, bit for bit.
import math { pi }

import ../numerics/ball { Ball }
import ./linear { Matrix, Vector, add_scaled, dot, solve }
import ../numerics/moments { max_powers }

// A histogram is only returned if each of its means is this close to the target's ball.
const tolerance = 2e-6

// Once the means are this close, there's no need for the remaining stages.
const close_match = 1e-9

// Below the last of these, rounding swamps Newton's equations.
const penalties = [1e-3, 1e-4, 1e-5, 1e-6, 1e-7, 1e-8, 1e-9, 1e-10, 1e-11, 1e-12]

// Smooth data takes 10 to 30 steps, and data with far outliers a few hundred. A narrow spike that
// has to move goes a cell at a time, which can take a few thousand.
const max_steps = 20_000
const max_halvings = 40

// A stage is finished when a step expects to lower the cost by less than this, and splits no cell.
const small_gain = 0.1

const first_cell_count = 128
const max_cell_count = 20_000
const least_cell_width = 1e-13

// shares[i] is spread evenly from edges[i] to edges[i + 1].
pub data Histogram { edges: List<F64>, shares: List<F64> }

// offsets[k] is the mean of T(k + 1) over the cell, less its target. It's 0 if there's no target.
type Cell { left: F64, right: F64, offsets: Vector }

// The histogram that some weights give. Before scaling, its shares added up to e^log_total.
type Candidate { weights: Vector, shares: List<F64>, log_total: F64 }

// targets[k] is the mean of T(k + 1). Returns none if no histogram was found that matches them.
pub fn fit(targets: [Ball]) -> Histogram? {
  require targets.size <= max_powers

  var cells = first_cells(targets), candidate = Candidate.of(cells, [0.0; max_powers]), stage = 0
  for _ in 0..max_steps {
    gain = try candidate.improve(cells, penalty_for(targets, penalties[stage]))
    if gain >= small_gain { continue }
    if cells.size < max_cell_count and split_coarse_cells(edit cells, candidate, targets) {
      candidate = Candidate.of(cells, candidate.weights)
      continue
    }

    is_last_stage = stage == penalties.size - 1
    if candidate.matches(cells, targets, if is_last_stage { tolerance } else { close_match }) {
      return Histogram { edges: cells.map(cell => cell.left) + [1.0], shares: candidate.shares }
    }

    if not is_last_stage {
      stage += 1
    } else if gain == 0.0 {
      // The cost's rounding can hide what the last step gains, so that step is taken on trust.
      (direction, _) = try candidate.newton_step(cells, penalty_for(targets, penalties[stage]))
      candidate = Candidate.of(cells, add_scaled(candidate.weights, -1.0, direction))
      if not candidate.matches(cells, targets, tolerance) { break }
      return Histogram { edges: cells.map(cell => cell.left) + [1.0], shares: candidate.shares }
    }
  }

  none
}

// A target that may be further off is held to less tightly, so that the fit doesn't chase its
// rounding. Its radius is the worst case, and far more than the likely error.
fn penalty_for(targets: [Ball], least: F64) -> Vector {
  var penalty = [least; max_powers]
  for k, target in targets { penalty[k] += (target.radius / 10.0).powi(2) }
  penalty
}

// The cells are narrowest at the ends, where the polynomials change fastest.
fn first_cells(targets: [Ball]) -> List<Cell> {
  edges = List.filled_by(first_cell_count + 1, at => -(pi * F64(at) / F64(first_cell_count)).cos())
  List.filled_by(first_cell_count, at => Cell.of(edges[at], edges[at + 1], targets))
}

fn Cell.of(left: F64, right: F64, targets: [Ball]) -> Cell {
  // slopes[k] is (T(k)(right) - T(k)(left)) / (right - left). That subtraction would cancel in a
  // narrow cell, and this recurrence doesn't.
  var slopes = [0.0; max_powers + 2], previous = 1.0, at_left = left
  slopes[1] = 1.0
  for k in 1..=max_powers {
    slopes[k + 1] = 2.0 * (right * slopes[k] + at_left) - slopes[k - 1]
    (previous, at_left) = (at_left, 2.0 * left * at_left - previous)
  }

  // The integral of T(k) is (T(k + 1) / (k + 1) - T(k - 1) / (k - 1)) / 2.
  var offsets = [0.0; max_powers]
  for index, target in targets {
    k = index + 1
    lower_term = if k == 1 { 0.0 } else { slopes[k - 1] / F64(k - 1) }
    offsets[index] = (slopes[k + 1] / F64(k + 1) - lower_term) / 2.0 - target.middle
  }

  Cell { left, right, offsets }
}

fn Cell.width(self) -> F64 { @right - @left }

// Halves the cells beside each large jump in the density. Returns whether there were any.
fn split_coarse_cells(edit cells: List<Cell>, candidate: Candidate, targets: [Ball]) -> Bool {
  log_densities = cells.map(cell => dot(cell.offsets, candidate.weights))
  var is_coarse = List.filled(cells.size, false)
  for at in 1..cells.size {
    jump = (log_densities[at] - log_densities[at - 1]).abs()
    share = max(candidate.shares[at], candidate.shares[at - 1])

    // The first test keeps the bulk accurate. The second finds thin tails and hidden spikes.
    if share * jump < 2e-3 and share * jump.powi(4) < 1e-3 { continue }

    // If one cell is much wider, the jump is its doing.
    (before, after) = (cells[at - 1].width(), cells[at].width())
    if before > max(0.6 * after, least_cell_width) { is_coarse[at - 1] = true }
    if after > max(0.6 * before, least_cell_width) { is_coarse[at] = true }
  }

  if not is_coarse.has(true) { return false }
  var finer = List<Cell>()
  for at, cell in cells {
    if is_coarse[at] {
      middle = (cell.left + cell.right) / 2.0
      finer.extend([Cell.of(cell.left, middle, targets), Cell.of(middle, cell.right, targets)])
    } else {
      finer.push(cell)
    }
  }

  cells = finer
  true
}

fn Candidate.of(cells: [Cell], weights: Vector) -> Candidate {
  var shares = cells.map(cell => dot(cell.offsets, weights)), total = 0.0
  peak = shares.max() else panic("there's always a cell")
  for at, edit share in shares {
    // A density this far below the peak counts for nothing, and would lead to slow subnormals.
    share = if share - peak < -200.0 { 0.0 } else { (share - peak).exp() * cells[at].width() }
    total += share
  }

  for edit share in shares { share /= total }
  Candidate { weights, shares, log_total: peak + total.ln() }
}

fn Candidate.cost(self, penalty: Vector) -> F64 {
  var cost = @log_total
  for k, weight in @weights { cost += 0.5 * penalty[k] * weight * weight }
  cost
}

// Takes one step of Newton's method, and returns how much it expected that to lower the cost.
// Returns 0 if no step lowers it, and none if rounding has left the equations with no solution.
fn Candidate.improve(edit self, cells: [Cell], penalty: Vector) -> F64? {
  (direction, gain) = try @newton_step(cells, penalty)
  cost = @cost(penalty)
  var length = 1.0
  for _ in 0..max_halvings {
    next = Candidate.of(cells, add_scaled(@weights, -length, direction))
    if next.cost(penalty) < cost - 0.1 * length * gain {
      self = next
      return gain
    }

    length /= 2.0
  }

  0.0
}

// Returns what to subtract from the weights, and how much that's expected to lower the cost.
fn Candidate.newton_step(self, cells: [Cell], penalty: Vector) -> (Vector, F64)? {
  var gradient = @misses(cells), curvature = @covariance(cells, gradient)
  for k in 0..max_powers {
    gradient[k] += penalty[k] * @weights[k]
    curvature[k][k] += penalty[k]
  }

  direction = try solve(curvature, gradient)
  (direction, dot(direction, gradient))
}

// How far each of the histogram's means is from its target.
fn Candidate.misses(self, cells: [Cell]) -> Vector {
  var misses = [0.0; max_powers]
  for at, cell in cells { misses = add_scaled(misses, @shares[at], cell.offsets) }
  misses
}

fn Candidate.covariance(self, cells: [Cell], misses: Vector) -> Matrix {
  var covariance = [[0.0; max_powers]; max_powers]
  for at, cell in cells {
    if @shares[at] == 0.0 { continue }
    centered = add_scaled(cell.offsets, -1.0, misses)
    for row in 0..max_powers {
      weight = @shares[at] * centered[row]
      for column in 0..max_powers { covariance[row][column] += weight * centered[column] }
    }
  }

  covariance
}

// This is false if anything is NaN.
fn Candidate.matches(self, cells: [Cell], targets: [Ball], allowance: F64) -> Bool {
  misses = @misses(cells)
  for k, target in targets {
    if not misses[k].abs() <= target.radius + allowance { return false }
  }

  true
}
