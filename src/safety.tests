import ./samples { small_job, stretchy_roll }

fn cuts_of(shrinkages: [Millimeters]) -> List<Cut> {
  shrinkages.map(back => {
    Cut { minutes: 5, layers: [CutLayer { layer: 0, draw_in: 0, shrinkage: [0, back] }] }
  })
}

test "the wait is the first from which a piece stays within tolerance" {
  job = small_job([stretchy_roll("navy", 1)])
  expect first_lasting(job, cuts_of([9, 4.1, 4, 3])) == 2
  expect first_lasting(job, cuts_of([9, 3, -4.1, -4])) == 3
  expect first_lasting(job, cuts_of([1, 1])) == 0
  expect first_lasting(job, cuts_of([9, 3, 4.1])) == none
}

test "a piece's own tolerance replaces the job's" {
  var job = small_job([stretchy_roll("navy", 1)])
  job.pieces[1].tolerance_mm = 9
  expect first_lasting(job, cuts_of([9.1, 9, 5])) == 1
}
