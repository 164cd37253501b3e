// Finds the smoothest histogram on -1..1, the one with the most entropy, whose Chebyshev
// polynomials have the given means.
//
// The log of its density is a weighted sum of those polynomials, and Newton's method finds the
// weights by minimizing a convex cost. A penalty on large weights keeps that well behaved, even for
// values that bunch into spikes. The penalty is relaxed in stages, and in each one the cells are
// split wherever the density changes quickly.
import ./ball { Ball }
import ./density { Density }
import ./histogram { Histogram, tolerance }
import ./linear { Vector, add_scaled, dot, solve }
import ./mesh { Mesh, max_cell_count }
import ./moments { max_powers }
import ./statistics { Statistics }

// Once the means are this close, there's no need for the remaining stages.
const close_match = 1e-9

// Below the last of these, rounding swamps Newton's equations.
const penalties = [1e-3, 1e-4, 1e-5, 1e-6, 1e-7, 1e-8, 1e-9, 1e-10, 1e-11, 1e-12]
const last_stage = penalties.size - 1

// Smooth data takes 10 to 30 steps, and data with far outliers a few hundred. A narrow spike that
// has to move goes a cell at a time, which can take a few thousand.
const max_steps = 20_000
const max_halvings = 40

// A stage is finished when a step expects to lower the cost by less than this, and splits no cell.
const small_gain = 0.1

// What a step gained. It has stalled if no length of step lowers the cost.
type Progress = large | small | stalled

// How the stages ended: with means that are close to the targets, or with the last one stalled.
type Ending = close | stalled

// targets[k] is the mean of T(k + 1). Returns none if no histogram was found that matches them.
pub fn fit(targets: [Ball]) -> Histogram? {
  require targets.size <= max_powers

  claim if result is some(found) { found.matches(targets) }

  // The search goes by its own running sums, so what it found is checked from scratch.
  found = try search(targets)
  if found.matches(targets) { found } else { none }
}

fn search(targets: [Ball]) -> Histogram? {
  require targets.size <= max_powers

  var mesh = Mesh.new(targets), density = Density.flat(mesh)
  var statistics = Statistics.of(density, mesh)
  ending = try run_stages(edit density, edit mesh, edit statistics, targets)

  // The cost's rounding can hide what the last step gains, so that step is taken on trust.
  if ending == :stalled {
    penalty = penalty_for(targets, penalties[last_stage])
    (direction, _) = try newton_step(density, mesh, edit statistics, penalty)
    density.set_weights(mesh, add_scaled(density.weights, -1.0, direction))
  }

  Histogram { edges: mesh.edges(), shares: density.shares(mesh) }
}

// Returns none if the steps run out, or rounding leaves Newton's equations with no solution.
fn run_stages(
  edit density: Density,
  edit mesh: Mesh,
  edit statistics: Statistics,
  targets: [Ball],
) -> Ending? {
  require targets.size <= max_powers
  proved require density.covers(mesh) and statistics.is_within(density)

  claim result is none or (density.is_fresh(mesh) and statistics.is_within(density))

  var stage = 0, penalty = penalty_for(targets, penalties[stage])
  for _ in 0..max_steps {
    // Each step ends by bringing the statistics up to date, and any split has made room.
    invariant density.covers(mesh) and statistics.is_within(density)

    progress = try improve(edit density, mesh, edit statistics, penalty)
    was_split =
      progress != :large and mesh.size() < max_cell_count and density.split_coarse_cells(edit mesh)
    statistics.update(density, mesh)
    if progress == :large or was_split { continue }

    if stage == last_stage {
      if is_close(statistics.misses, targets, tolerance) { return :close }
      if progress == :stalled { return :stalled }
    } else {
      if is_close(statistics.misses, targets, close_match) { return :close }
      stage += 1
      penalty = penalty_for(targets, penalties[stage])
    }
  }

  none
}

// A target that may be further off is held to less tightly, so that the fit doesn't chase its
// rounding. Its radius is the worst case, and far more than the likely error.
fn penalty_for(targets: [Ball], least: F64) -> Vector {
  require targets.size <= max_powers

  var penalty = [least; max_powers]
  for k, target in targets { penalty[k] += (target.radius / 10.0).powi(2) }
  penalty
}

fn cost_of(density: Density, penalty: Vector) -> F64 {
  var cost = density.log_total()
  for k, weight in density.weights { cost += 0.5 * penalty[k] * weight * weight }
  cost
}

// Takes one step of Newton's method. Returns none if rounding has left its equations no solution.
fn improve(
  edit density: Density,
  mesh: Mesh,
  edit statistics: Statistics,
  penalty: Vector,
) -> Progress? {
  proved require density.covers(mesh) and statistics.is_within(density)

  claim result is none or density.is_fresh(mesh)

  start = density.weights
  cost = cost_of(density, penalty)
  (direction, gain) = try newton_step(density, mesh, edit statistics, penalty)
  var length = 1.0
  for _ in 0..max_halvings {
    density.set_weights(mesh, add_scaled(start, -length, direction))
    if cost_of(density, penalty) < cost - 0.1 * length * gain {
      return if gain >= small_gain { :large } else { :small }
    }

    length /= 2.0
  }

  density.set_weights(mesh, start)
  :stalled
}

// Returns what to subtract from the weights, and how much that's expected to lower the cost.
fn newton_step(
  density: Density,
  mesh: Mesh,
  edit statistics: Statistics,
  penalty: Vector,
) -> (Vector, F64)? {
  proved require density.covers(mesh) and statistics.is_within(density)

  var gradient = copy statistics.misses, curvature = statistics.covariance(density, mesh)
  for k in 0..max_powers {
    gradient[k] += penalty[k] * density.weights[k]
    curvature[k][k] += penalty[k]
  }

  direction = try solve(curvature, gradient)
  (direction, dot(direction, gradient))
}

// This is false if anything is NaN.
fn is_close(misses: Vector, targets: [Ball], allowance: F64) -> Bool {
  require targets.size <= max_powers

  for k, target in targets {
    if not misses[k].abs() <= target.radius + allowance { return false }
  }

  true
}
