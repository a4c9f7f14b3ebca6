fn Split.heights(self) -> List<Int> { @stacks.map(stack => stack.height()) }

test "stacks are as even as they can be" {
  expect evenly([10], 4).heights() == [4, 3, 3]
  expect evenly([101], 100).heights() == [51, 50]
  expect evenly([3], 100).heights() == [3]
  expect evenly([5, 2], 3).heights() == [3, 2, 2]
}

test "rolls are tried both together and apart, down to single layers" {
  expect candidates([3, 1], 9).map(split => split.heights())
    == [[4], [3, 1], [2, 2], [2, 1, 1], [1, 1, 1, 1]]
}

type Few = Int where 1 <= it <= 20

test "every split has each layer once, in order" (rolls: [Few; 3], max_height: Few) {
  splits = candidates(rolls.map(layers => Size(layers)), max_height)
  expect splits[0].stacks.size == rolls.sum().ceil_div(max_height)
  for split in splits {
    layers = split.stacks.flat_map(stack => List.filled_by(stack.height(), at => stack.start + at))
    expect layers == List.filled_by(rolls.sum(), at => at)
    expect split.tallest() <= max_height
  }
}
