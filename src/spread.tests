import random
import ./recovery { Damper }

fn cloth_of(spring: F64, creep: F64, minutes: F64) -> Cloth {
  dampers = [Damper { compliance: creep, minutes }]
  Cloth { fabric: Fabric { spring_compliance: spring, dampers }, weight_gsm: 200.0 }
}

// At the spreading tension it stretches by 3%, and a third of that comes back at once.
const knit = cloth_of(0.001, 0.002, 60.0)
const stiff = cloth_of(0.0004, 0.0001, 20.0)
const usual = Setup { table_length: 8.0, tension: 10.0, table_friction: 0.3, layer_friction: 0.6 }

fn spread_of(setup: Setup, cloths: [Cloth], minutes_each: F64 = 1.0) -> Spread {
  var spread = Spread(setup)
  for cloth in cloths {
    spread.lay(cloth)
    spread.rest(minutes_each)
  }

  spread
}

fn Spread.settle(edit self) {
  for step in 0..24 { @rest(2.0 * 1.3.powi(step)) }
}

// In millimeters, for a piece that's a meter long.
fn Spread.loss(self, level: Size, start: F64) -> F64 {
  1000.0 * @shrinkage(level, start, start + 1.0)
}

fn loss_at_strain(strain: F64) -> F64 { 1000.0 * strain / (1.0 + strain) }

test "without friction, a layer recovers as its swatch did" {
  var spread = spread_of(Setup { ..usual, table_friction: 1e-6 }, [knit])
  spread.rest(59.0)
  strain = 0.02 * (-1.0).exp()
  expect (spread.loss(0, each(0.5, 3.5, 6.0)) - loss_at_strain(strain)).abs() < 0.01
  expect (spread.draw_in(0) - 4.0 * (1.0 - (1.0 + strain) / 1.03)).abs() < 1e-4
}

test "friction holds a tension that grows with the distance from the end, for good" {
  var spread = spread_of(usual, [knit])
  spread.settle()
  center = each(1.0, 2.0, 3.0)

  // The fabric that's now at `center` was laid nearer to the end, and so has less ahead of it.
  laid_at = 4.0 - (4.0 - center) * 1.025
  tension = 0.3 * 0.2 * 9.81 * laid_at
  expect (spread.loss(0, center - 0.5) - loss_at_strain(0.003 * tension)).abs() < 0.03
  expect (spread.loss(0, center - 0.5) - spread.loss(0, 7.5 - center)).abs() < 1e-9
}

test "the middle of a very long table never moves" {
  var spread = spread_of(Setup { ..usual, table_length: 60.0 }, [knit, knit])
  spread.settle()
  expect (spread.loss(each(0, 1), 29.5) - loss_at_strain(0.03)).abs() < 0.02
}

test "fabric that has drawn in from under a piece is missing from it" {
  var spread = spread_of(Setup { ..usual, table_friction: 1e-6 }, [knit])
  spread.settle()
  expect (spread.loss(0, each(0.0, 7.0)) - 4000.0 * 0.03 / 1.03).abs() < 0.05
  expect (spread.shrinkage(0, 0.0, 0.05) - 0.05).abs() < 1e-12
}

test "layers that are laid at once, with the same friction everywhere, move as one does" {
  setup = Setup { ..usual, layer_friction: usual.table_friction }
  var single = Spread(setup), stack = Spread(setup)
  single.lay(knit)
  for _ in 0..3 { stack.lay(knit) }
  single.settle()
  stack.settle()
  for level in 0..3 {
    expect (stack.loss(level, 3.0) - single.loss(0, 3.0)).abs() < 0.02
  }
}

test "older layers hold a fresh one back, but by no more than its own grip" {
  var spread = spread_of(usual, List.filled(4, knit), 30.0)
  var on_cloth = spread_of(Setup { ..usual, table_friction: 0.6 }, [knit])
  spread.settle()
  on_cloth.settle()
  expect spread.loss(3, 3.0) > spread.loss(0, 3.0) + 3.0
  expect spread.loss(3, 3.0) < on_cloth.loss(0, 3.0) + 0.05
}

test "a stiff roll keeps a stretchy one from recovering, and is squeezed by it" {
  var mixed = spread_of(usual, [knit, stiff, stiff, stiff]), alone = spread_of(usual, [knit])
  mixed.settle()
  alone.settle()
  expect mixed.loss(0, 3.0) > alone.loss(0, 3.0) + 5.0
  expect mixed.loss(1, 3.0) < 0.0
}

test "more cells and shorter steps change little" {
  cloths = [knit, stiff, knit]
  var coarse = spread_of(usual, cloths), fine = Spread(Setup { ..usual, cells: 48 })
  for cloth in cloths {
    fine.lay(cloth)
    for _ in 0..4 { fine.rest(0.25) }
  }

  for minutes in [5.0, 5.0, 5.0, 15.0, 15.0, 15.0, 30.0, 30.0, 60.0, 60.0] {
    coarse.rest(minutes)
    for _ in 0..4 { fine.rest(minutes / 4.0) }
    for level in 0..3 {
      for start in [0.5, 2.0, 3.5] {
        expect (coarse.loss(level, start) - fine.loss(level, start)).abs() < 0.15
      }
    }
  }
}

// The bare spring has whatever strain the dampers don't, and that gives the cell's tension.
fn Layer.tension_at(self, at: Size) -> F64 {
  (@cells[at].strain - @cells[at].damper_strains.sum()) / @cloth.fabric.spring_compliance
}

// How far the outer edge of a cell is from the middle of the table.
fn Layer.reach(self, at: Size) -> F64 {
  @cells[at..].sum(cell => @relaxed_length * (1.0 + cell.strain))
}

// Checks one step against Coulomb's law, from the setup, the weights and the two states alone.
fn expect_coulomb(setup: Setup, before: Spread, after: Spread) {
  for level in 0..after.layers.size {
    above = after.layers[level..]
    friction = if level == 0 { setup.table_friction } else { setup.layer_friction }
    grip_per_meter = friction * 9.81 * above.sum(layer => layer.cloth.weight_gsm) / 1000.0
    for at in 0..setup.cells {
      contact = setup.table_length / F64(2 * setup.cells) / if at == 0 { 2.0 } else { 1.0 }
      grip = grip_per_meter * contact

      // This is positive when the joint holds the layers above it back from moving in.
      force = above.sum(
        layer => layer.tension_at(at) - if at > 0 { layer.tension_at(at - 1) } else { 0.0 }
      )
      var slip = before.layers[level].reach(at) - after.layers[level].reach(at)
      if level > 0 {
        slip -= before.layers[level - 1].reach(at) - after.layers[level - 1].reach(at)
      }

      expect force.abs() <= grip * (1.0 + 1e-6)
      if slip > 1e-5 { expect force > grip * 0.99 }
      if slip < -1e-5 { expect force < -grip * 0.99 }
    }
  }
}

type Few = Int where 1 <= it <= 5

test "in a stack of mixed rolls, a layer slips only where the weight on it can't hold it" (
  seed: u32,
  height: Few,
) {
  var rng = random.new(seed)
  setup = Setup {
    table_length: 2.0 + 18.0 * rng.float(),
    tension: 2.0 + 30.0 * rng.float(),
    table_friction: 0.05 + rng.float(),
    layer_friction: 0.05 + rng.float(),
    cells: 6,
  }

  var spread = Spread(setup)
  for level in 0..height {
    cloth = cloth_of(0.0002 + 0.002 * rng.float(), 0.003 * rng.float(), 1.0 + 200.0 * rng.float())
    spread.lay(Cloth { ..cloth, weight_gsm: 50.0 + 500.0 * rng.float() })
    for minutes in [1.0, 100.0 * rng.float() + 1.0] {
      before = spread
      spread.rest(minutes)
      expect_coulomb(setup, before, spread)
    }

    expect (spread.draw_in(level) + spread.layers[level].reach(0) - setup.table_length / 2.0).abs()
      < 1e-9
  }
}
