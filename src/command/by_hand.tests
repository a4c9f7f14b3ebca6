// Random jobs, and stacks that a test lays itself, to compare with what the program prints.
import random
import ../job { Job, Meters, Millimeters, Piece, Reading, RecoveryTest, Roll }
import ../recovery
import ../spread { Cloth, Setup, Spread }

fn any_swatch(edit rng: random.Rng) -> RecoveryTest {
  (stretch, creep_minutes) = (3.0 + 25.0 * rng.float(), 3.0 + 30.0 * rng.float())
  RecoveryTest {
    tension_n_per_m: 15.0 + 10.0 * rng.float(),
    stretched_mm: 500.0 + stretch,
    relaxed_mm: 500.0,
    readings: [2.0, 15.0, 60.0].map(minutes => {
      Reading { minutes, mm: 500.0 + 0.6 * stretch * (-minutes / creep_minutes).exp() }
    }),
  }
}

// Every number is drawn, so none can be mistaken for another or for a default.
pub fn any_job(seed: u32) -> Job {
  var rng = random.new(seed), rolls = List<Roll>()
  for name in ["navy", "gray"] {
    var recovery_tests = List<RecoveryTest>()
    for _ in 0..rng.between(1, 2) { recovery_tests.push(any_swatch(edit rng)) }
    weight_gsm = 100.0 + 250.0 * rng.float()
    rolls.push(Roll { name, weight_gsm, layers: rng.between(1, 3), recovery_tests })
  }

  var pieces = List<Piece>()
  for name in ["front", "back"] {
    start_m = Meters.units(rng.between(50, 2000))
    pieces.push(Piece { name, start_m, length_m: Meters.units(rng.between(200, 900)) })
  }

  pieces[rng.below(2)].tolerance_mm = Millimeters.units(rng.between(5, 50))
  Job {
    table_length_m: Meters.units(rng.between(3000, 7000)),
    spreading_tension_n_per_m: 4.0 + 12.0 * rng.float(),
    tolerance_mm: Millimeters.units(rng.between(5, 50)),
    max_stack_layers: rng.between(2, 4),
    max_wait_hours: 1,
    minutes_per_layer: 0.5 + 8.0 * rng.float(),
    table_friction: 0.1 + 0.3 * rng.float(),
    layer_friction: 0.2 + 0.6 * rng.float(),
    rolls,
    pieces,
  }
}

// Lays the rolls of these names as a supervisor would, with none of the model's or the plan's code.
pub fn laid_by_hand(entered: Job, names: [Text]) -> Spread {
  var pile = Spread(Setup {
    table_length: F64(entered.table_length_m),
    tension: entered.spreading_tension_n_per_m,
    table_friction: entered.table_friction,
    layer_friction: entered.layer_friction,
  })

  for level, name in names {
    roll = entered.rolls.first_where(roll => roll.name == name) else panic("it was entered")
    if level > 0 { pile.rest(entered.minutes_per_layer) }
    pile.lay(Cloth { fabric: recovery.fit(roll.recovery_tests), weight_gsm: roll.weight_gsm })
  }

  pile
}

// In millimeters, for each piece of each layer from the bottom up.
pub fn shrinkages_by_hand(entered: Job, pile: Spread, height: Size) -> List<F64> {
  var found = List<F64>()
  for level in 0..height {
    for piece in entered.pieces {
      (start, end) = (F64(piece.start_m), F64(piece.start_m + piece.length_m))
      found.push(1000.0 * pile.shrinkage(level, start, end))
    }
  }

  found
}
