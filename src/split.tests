import ./samples { heights_of }

test "stacks are as even as they can be" {
  expect heights_of(evenly([10], 4)) == [4, 3, 3]
  expect heights_of(evenly([101], 100)) == [51, 50]
  expect heights_of(evenly([3], 100)) == [3]
  expect heights_of(evenly([5, 2], 3)) == [3, 2, 2]
}

test "rolls are tried both together and apart, down to single layers" {
  expect candidates([3, 1], 9).map(split => heights_of(split))
    == [[4], [3, 1], [2, 2], [2, 1, 1], [1, 1, 1, 1]]
}

test "an appended split's stacks follow those that are there" {
  var split = evenly([5], 3)
  split.append(evenly([3], 1))
  expect heights_of(split) == [3, 2, 1, 1, 1] and split.layer_count == 8
}

test "each run can have a height limit of its own" {
  expect heights_of(apart([5, 7, 2], [2, 4, 9])) == [2, 2, 1, 4, 3, 2]
}

type Few = Int where 1 <= it <= 20

test "every split has each layer once, in order" (rolls: [Few; 3], max_height: Few) {
  splits = candidates(rolls.map(layers => Size(layers)), max_height)
  expect splits[0].stacks.size == rolls.sum().ceil_div(max_height)
  for split in splits {
    layers = split.stacks.flat_map(stack => List.filled_by(stack.height(), at => stack.start + at))
    expect layers == List.filled_by(rolls.sum(), at => at)
    expect split.tallest() <= max_height
  }
}

test "a roll's stacks differ by at most one layer" (layers: Few, max_height: Few) {
  heights = heights_of(evenly([layers], max_height))
  expect heights.all(height => heights.all(other => height <= other + 1))
}

test "of two splits with as many stacks, the higher one comes first, and then the mixed one" {
  expect candidates([4, 2], 4).map(split => heights_of(split))
    == [[3, 3], [4, 2], [2, 2, 2], [1, 1, 1, 1, 1, 1]]
  expect candidates([7, 1], 4).map(split => heights_of(split))[..3]
    == [[4, 4], [4, 3, 1], [3, 3, 2]]
}
