import random

fn row_of(free_change: F64, grip: F64) -> List<Cell> {
  List.filled(4, Cell { free_change, compliance: 0.001, grip })
}

fn is_near(found: [F64], expected: [F64]) -> Bool {
  found.size == expected.size
    and found.all(value => not value.is_nan())
    and range_of(found.size).all(at => (found[at] - expected[at]).abs() < 1e-3)
}

fn range_of(size: Size) -> List<Size> { List.filled_by(size, at => at) }

// Holding one of these cells at its length takes a tension of 10.
test "one layer slips from its end until friction has built up its tension" {
  expect is_near(tensions(row_of(-0.01, 4.0), 4, 1e-8), [4.0, 8.0, 10.0, 10.0])
  expect is_near(tensions(row_of(0.01, 4.0), 4, 1e-8), [-4.0, -8.0, -10.0, -10.0])
  expect is_near(tensions(row_of(0.0, 4.0), 4, 1e-8), [0.0, 0.0, 0.0, 0.0])
}

test "a shrinking layer squeezes a slack one that it's stuck to" {
  cells = row_of(0.0, 1e-6) + row_of(-0.01, 100.0)
  expect is_near(tensions(cells, 4, 1e-8), [-5.0, -5.0, -5.0, -5.0, 5.0, 5.0, 5.0, 5.0])
}

// Checks Coulomb's law at every joint, from the balance of forces and the cells' lengths alone.
fn expect_coulomb(cells: [Cell], per_layer: Size, found: [F64]) {
  layers = cells.size / per_layer
  var slips_below = List.filled(per_layer, 0.0)
  for layer in 0..layers {
    var moved_in = 0.0
    for at in reverse 0..per_layer {
      cell = cells[layer * per_layer + at]
      moved_in -= cell.free_change + cell.compliance * found[layer * per_layer + at]
      slip = moved_in - slips_below[at]
      slips_below[at] = moved_in

      // The joint holds back all that lies on it.
      var force = 0.0
      for upper in layer..layers {
        force += found[upper * per_layer + at]
        if at > 0 { force -= found[upper * per_layer + at - 1] }
      }

      expect force.abs() <= cell.grip * (1.0 + 1e-9)
      if slip > 1e-6 { expect force > cell.grip * 0.999 }
      if slip < -1e-6 { expect force < -cell.grip * 0.999 }
    }
  }
}

type Few = Int where 1 <= it <= 8

test "joints hold no more than their grip, and slip only when they hold that much against it" (
  seed: u32,
  layers: Few,
  per_layer: Few,
) {
  var rng = random.new(seed), cells = List<Cell>()
  for _ in 0..layers {
    compliance = 10.0.pow(-5.0 + 3.0 * rng.float())
    grip = 10.0.pow(-2.0 + 4.0 * rng.float())
    for _ in 0..per_layer {
      cells.push(Cell { free_change: 0.02 * (rng.float() - 0.8), compliance, grip })
    }
  }

  expect_coulomb(cells, per_layer, tensions(cells, per_layer, 1e-9))
}

test "forces that can't be balanced are a failure, and not an answer" {
  expect tensions(row_of(F64.infinity(), 4.0), 4, 1e-8) fails Unbalanced {}
}
