import ./job { Reading }
import ./samples { measured_swatch }

const knit = Fabric {
  spring_compliance: 0.001,
  dampers: [
    Damper { compliance: 0.0008, minutes: 7.0 },
    Damper { compliance: 0.0012, minutes: 300.0 },
  ],
}

const reading_times = [1.0, 3.0, 10.0, 30.0, 60.0, 180.0, 480.0, 1440.0]

// What a swatch of this fabric would read, with no error of measurement.
fn exact_swatch(fabric: Fabric, tension: F64, relaxed_mm: F64) -> RecoveryTest {
  RecoveryTest {
    tension_n_per_m: tension,
    stretched_mm: relaxed_mm * (1.0 + fabric.settled_strain(tension)),
    relaxed_mm,
    readings: reading_times.map(minutes => {
      Reading { minutes, mm: relaxed_mm * (1.0 + fabric.strain_left(tension, minutes)) }
    }),
  }
}

test "a fabric's strain follows its dampers" {
  expect (knit.settled_strain(10.0) - 0.03).abs() < 1e-12
  expect (knit.strain_left(10.0, 300.0) - 0.012 * 0.36788).abs() < 1e-6
}

test "a known fabric is found again, at times and tensions that weren't measured" {
  tests = [exact_swatch(knit, 20.0, 500.0), exact_swatch(knit, 35.0, 250.0)]
  fabric = fit(tests[..each(1, 2)])
  expect fabric.worst_miss_mm(tests) < 0.1
  expect (fabric.settled_strain(10.0) - 0.03).abs() < 1e-4
  for minutes in [5.0, 20.0, 100.0, 300.0, 900.0, 2880.0] {
    expect (fabric.strain_left(10.0, minutes) - knit.strain_left(10.0, minutes)).abs() < 1e-4
  }
}

test "the order of the readings doesn't matter" {
  sorted = fit([measured_swatch(530.0, [(1.0, 515.0), (60.0, 508.0), (600.0, 502.0)])])
  mixed = fit([measured_swatch(530.0, [(600.0, 502.0), (1.0, 515.0), (60.0, 508.0)])])
  expect (sorted.strain_left(20.0, 200.0) - mixed.strain_left(20.0, 200.0)).abs() < 1e-9
}

test "a swatch that stalls isn't taken to recover soon after" {
  fabric = fit([measured_swatch(530.0, [(1.0, 515.0), (60.0, 510.0), (120.0, 510.0)])])
  expect fabric.strain_left(20.0, 480.0) * 500.0 > 8.0
}

test "a swatch that snaps all the way back is a bare spring" {
  fabric = fit([measured_swatch(530.0, [(1.0, 500.0), (10.0, 500.0), (60.0, 500.0)])])
  expect (fabric.spring_compliance - 0.003).abs() < 1e-9
  expect fabric.strain_left(20.0, 1.0) < 1e-9
}

test "a mistyped reading shows as a large miss" {
  tests = [measured_swatch(530.0, [(1.0, 515.0), (10.0, 502.0), (60.0, 508.0), (600.0, 502.0)])]
  expect fit(tests).worst_miss_mm(tests) > 2.0
}

test "any readings give a fabric that stretches, with no negative spring" (
  readings: [(u8, u8); 3],
) {
  fabric = fit([
    measured_swatch(530.0, readings.map(((time, mm)) => (F64(time) + 1.0, 500.0 + F64(mm) / 9.0))),
  ])
  expect fabric.spring_compliance >= 0.0 and fabric.dampers.all(damper => damper.compliance > 0.0)
  expect 0.05 < fabric.settled_strain(20.0) < 0.07
}

test "tests that cover different times are fitted as one, in either order" {
  early = measured_swatch(530.0, [(1.0, 515.0), (3.0, 513.0), (10.0, 511.0)])
  late = measured_swatch(530.0, [(600.0, 505.0), (1500.0, 502.5), (4000.0, 500.5)])
  tests = each([early, late], [late, early])
  fabric = fit(tests)
  expect times_read(tests) == [1.0, 3.0, 10.0, 600.0, 1500.0, 4000.0]
  for reading in early.readings + late.readings {
    expect (500.0 + 500.0 * fabric.strain_left(20.0, reading.minutes) - reading.mm).abs() < 0.2
  }
}

test "the worst miss may be in any test, under the load or after it" {
  exact = exact_swatch(knit, 20.0, 500.0)
  var off = exact
  if each(true, false) { off.stretched_mm += 3.0 } else { off.readings[4].mm -= 3.0 }
  expect (knit.worst_miss_mm(each([exact, off], [off, exact])) - 3.0).abs() < 1e-9
}
