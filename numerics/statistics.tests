import random

import ./ball { Ball }

// Adds every cell's terms, however faint, and compares the sums bit for bit.
fn expect_plain_statistics(density: Density, mesh: Mesh) {
  shares = density.shares(mesh)
  var misses = [0.0; max_powers], covariance = [[0.0; max_powers]; max_powers]
  for place, slot in mesh.order {
    for k, offset in mesh.cells[slot].offsets { misses[k] += shares[place] * offset }
  }

  for place, slot in mesh.order {
    offsets = mesh.cells[slot].offsets
    for row in 0..max_powers {
      weight = shares[place] * (offsets[row] - misses[row])
      for column in 0..max_powers {
        covariance[column][row] += weight * (offsets[column] - misses[column])
      }
    }
  }

  var statistics = Statistics.of(density, mesh)
  expect statistics.misses == misses
  expect statistics.covariance(density, mesh) == covariance
}

const zero_targets = [Ball.exact(0.0); max_powers]

// Nearly all of the mass is in one cell, so the faint cells beside it make up the whole covariance.
// They also make up the whole miss of the one target that the cell meets exactly.
test "faint cells count while any sum is small" {
  cell = Mesh.new(zero_targets).cells[each(40, 70)]
  met = each(0..max_powers)
  targets = List.filled_by(max_powers, k => Ball.exact(cell.offsets[k] + F64(Int(k != met)) / 10.0))
  mesh = Mesh.new(targets)

  // This is a bell curve whose log falls by about 80 from that cell to the next.
  steepness = 80.0 / cell.width().powi(2)
  var density = Density.flat(mesh), weights = [0.0; max_powers]
  (weights[0], weights[1]) = (steepness * (cell.left + cell.right), -steepness / 2.0)
  density.set_weights(mesh, weights)

  shares = density.shares(mesh)
  expect shares.count(share => share >= faint_share) == 1
    and shares.count(share => share > 0.0) == 3
  expect_plain_statistics(density, mesh)
}

test "any weights get the plain sums" (seed: u32) {
  var rng = random.new(seed), mesh = Mesh.new(zero_targets), density = Density.flat(mesh)
  var weights = [0.0; max_powers]
  size = 10.0.powi(rng.below(5))
  for edit weight in weights { weight = size * rng.normal() }
  density.set_weights(mesh, weights)
  for _ in 0..rng.below(4) {
    _ = density.split_coarse_cells(edit mesh)
    density.set_weights(mesh, weights)
  }

  expect_plain_statistics(density, mesh)
}

test "the largest faint term is rounded away from the smallest sum that lets it be skipped" {
  (term, sum) = (each(1.0, -1.0) * faint_share * 2.0 * 2.0, each(1.0, -1.0) * absorbing_sum)
  expect sum + term == sum and term.abs() < sum.abs().ldexp(-55)
}
