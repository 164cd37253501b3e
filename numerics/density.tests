import random

import ./ball { Ball }

// The slot and the mass of each cell that has any, from left to right.
fn Density.live_masses(self) -> List<(Slot, F64)> {
  List.filled_by(@size, at => (@slots[at], @masses[at])).filter(((_, mass)) => mass > 0.0)
}

// Works out every cell from the weights alone, and compares what the density has kept.
fn expect_plain_density(density: Density, mesh: Mesh) {
  levels = mesh.order.map(slot => dot(mesh.cells[slot].offsets, density.weights))
  peak = levels.max() else panic("there's always a cell")
  var masses = List<(Slot, F64)>(), total = 0.0
  for place, slot in mesh.order {
    if levels[place] - peak < -200.0 { continue }
    mass = (levels[place] - peak).exp() * mesh.cells[slot].width()
    masses.push((slot, mass))
    total += mass
  }

  expect density.peak == peak and density.total == total
  expect density.live_masses() == masses
}

const zero_targets = [Ball.exact(0.0); max_powers]

// The halves of a cell average to its own level. So they're only both below it if they're equal but
// for rounding, as they are when a bell curve's top is in the middle of the cell.
test "splitting the peak cell can lower the peak" {
  var lowered = 0
  for place in 0..128 {
    var mesh = Mesh.new(zero_targets), density = Density.flat(mesh), weights = [0.0; max_powers]
    cell = mesh.cells[mesh.order[place]]
    (weights[0], weights[1]) = (1e4 * (cell.left + cell.right), -1e4 / 2.0)
    density.set_weights(mesh, weights)

    peak = density.peak
    _ = density.split_coarse_cells(edit mesh)
    expect_plain_density(density, mesh)
    lowered += Int(density.peak < peak)
  }

  expect lowered > 0
}

// Large weights leave a few narrow spikes, which new weights put somewhere else.
test "a density is the plain one after any new weights and splits" (seed: u32) {
  var rng = random.new(seed), mesh = Mesh.new(zero_targets), density = Density.flat(mesh)
  for _ in 0..4 {
    size = 10.0.powi(rng.below(6))
    var weights = if rng.chance(0.5) { copy density.weights } else { [0.0; max_powers] }
    for edit weight in weights { weight += size * rng.normal() }
    density.set_weights(mesh, weights)
    expect_plain_density(density, mesh)

    for _ in 0..rng.below(4) {
      _ = density.split_coarse_cells(edit mesh)
      expect_plain_density(density, mesh)
      density.set_weights(mesh, weights)
      expect_plain_density(density, mesh)
    }
  }
}
