// Fits springs and dampers to a roll's recovery tests.
//
// A fabric is one bare spring in series with several damped ones (a generalized Kelvin-Voigt
// solid). A compliance is the strain that a tension of 1 N/m gives once nothing moves any more.
import ./job { RecoveryTest }

// A spring beside a damper. When it's let go, 63% of its strain is gone after `minutes`.
pub data Damper { compliance: F64, minutes: F64 }

pub data Fabric { spring_compliance: F64, dampers: List<Damper> }

// The dampers that a fit may use start at the first reading's time, and are this ratio apart.
const damper_spacing = 1.4

// They go on to this multiple of the last reading's time, so that a swatch that has stalled short
// of its relaxed length isn't taken to recover just after the readings end.
const slowest_damper = 30.0

const sweeps = 4000

// The strain after a long time under this tension, as on the roll.
pub fn Fabric.settled_strain(self, tension: F64) -> F64 {
  tension * (@spring_compliance + @dampers.sum(damper => damper.compliance))
}

// The strain that's left in a loose swatch, some time after this tension was taken off.
pub fn Fabric.strain_left(self, tension: F64, minutes: F64) -> F64 {
  tension * @dampers.sum(damper => damper.compliance * (-minutes / damper.minutes).exp())
}

// The farthest that this fabric is from any length that was measured.
pub fn Fabric.worst_miss_mm(self, tests: [RecoveryTest]) -> F64 {
  var worst = 0.0
  for sample in samples_of(tests) {
    strain = if sample.is_loaded() {
      @settled_strain(sample.tension)
    } else {
      @strain_left(sample.tension, sample.minutes)
    }

    worst = max(worst, (strain * sample.relaxed_mm - sample.stretch_mm).abs())
  }

  worst
}

// The times of all the readings, in minutes, earliest first.
pub fn times_read(tests: [RecoveryTest]) -> List<F64> {
  tests.flat_map(swatch => swatch.readings.map(reading => reading.minutes)).sorted_by(time => time)
}

// Finds the fabric that is closest to all of the tests together, by least squares.
pub fn fit(tests: [RecoveryTest]) -> Fabric {
  require tests.any(swatch => not swatch.readings.is_empty())

  samples = samples_of(tests)
  times = damper_times(tests)

  // Each column is the stretch that one element would give each sample, with a compliance of 1.
  var columns = times.map(minutes => {
    samples.map(sample => sample.unit_stretch_mm() * (-sample.minutes / minutes).exp())
  })

  columns.push(samples.map(sample => if sample.is_loaded() {
    sample.unit_stretch_mm()
  } else {
    0.0
  }))

  compliances = nonnegative_least_squares(columns, samples.map(sample => sample.stretch_mm))

  var dampers = List<Damper>()
  for index, minutes in times {
    if compliances[index] > 0.0 {
      dampers.push(Damper { compliance: compliances[index], minutes })
    }
  }

  Fabric { spring_compliance: compliances[times.size], dampers }
}

// One measured length. The one that was taken under the load has a time of 0.
data Sample { minutes: F64, tension: F64, relaxed_mm: F64, stretch_mm: F64 }

fn Sample.is_loaded(self) -> Bool { @minutes == 0.0 }
fn Sample.unit_stretch_mm(self) -> F64 { @tension * @relaxed_mm }

fn samples_of(tests: [RecoveryTest]) -> List<Sample> {
  var samples = List<Sample>()
  for swatch in tests {
    loaded = Sample {
      minutes: 0.0,
      tension: swatch.tension_n_per_m,
      relaxed_mm: swatch.relaxed_mm,
      stretch_mm: swatch.stretched_mm - swatch.relaxed_mm,
    }

    samples.push(loaded)
    for reading in swatch.readings {
      samples.push(Sample {
        ..loaded,
        minutes: reading.minutes,
        stretch_mm: reading.mm - swatch.relaxed_mm,
      })
    }
  }

  samples
}

// The slowest comes first, so that where the readings leave a choice, the fit leans toward slow
// recovery and a longer wait.
fn damper_times(tests: [RecoveryTest]) -> List<F64> {
  read_at = times_read(tests)
  (first, last) = (read_at[0], read_at[read_at.size - 1])
  var times = List<F64>(), minutes = first
  while minutes <= last * slowest_damper {
    times.push(minutes)
    minutes *= damper_spacing
  }

  times.reversed()
}

// Finds a weight of at least 0 for each column, so that their sum is close to the target. It
// improves one weight at a time. No column may be all zeros.
fn nonnegative_least_squares(columns: [List<F64>], target: [F64]) -> List<F64> {
  squares = columns.map(column => column.sum(value => value * value))
  var weights = List.filled(columns.size, 0.0), residual = copy target
  for _ in 0..sweeps {
    for index, column in columns {
      var overlap = 0.0
      for row, value in column { overlap += value * residual[row] }

      change = max(overlap / squares[index], -weights[index])
      weights[index] += change
      for row, value in column { residual[row] -= change * value }
    }
  }

  weights
}
