// Divides an order's layers into stacks. Layers are counted from 0, in the order of the rolls.

// The layers from `start`, which is at the bottom, up to but not including `end`.
pub data Stack { start: Size, end: Size }

pub fn Stack.height(self) -> Int { @end - @start }

pub type Split { pub readonly layer_count: Size = 0, pub readonly stacks: List<Stack> = [] }
  // Each layer of the order is in exactly one stack, and no stack has any other layer.
  claim every layer in 0..@layer_count {
    @stacks.count(stack => stack.start <= layer < stack.end) == 1
  }
  claim every stack in @stacks { stack.start < stack.end <= @layer_count }

  // The stacks follow each other, so the layers are spread in the order's own sequence.
  claim every index, stack in @stacks { stack.start == layers_before(@stacks, index) }
  claim @layer_count == layers_before(@stacks, @stacks.size)

pub spec fn layers_before(stacks: [Stack], index: Int) -> Int {
  if 0 < index <= stacks.size { stacks[index - 1].end } else { 0 }
}

pub fn Split.tallest(self) -> Int {
  claim every stack in @stacks { stack.end - stack.start <= result }
  claim @stacks.is_empty() or any stack in @stacks { stack.end - stack.start == result }

  @stacks.map(stack => stack.height()).max() else 0
}

pub spec fn Split.fits(self, layer_count: Int, max_height: Int) -> Bool {
  @layer_count == layer_count and every stack in @stacks { stack.end - stack.start <= max_height }
}

// The splits that are worth trying, with the fewest stacks first. For each height, there's one that
// stacks rolls on each other, and one that keeps them apart, since one roll can hold another back.
pub fn candidates(roll_layers: [Size], max_height: Size) -> List<Split> {
  require max_height >= 1

  claim not result.is_empty()
  claim every split in result { split.fits(roll_layers.sum(), max_height) }
  claim every later in 0..result.size {
    every earlier in 0..later { result[earlier].stacks.size <= result[later].stacks.size }
  }

  // No height is left out, with the rolls together or apart.
  claim every height in 1..=min(max_height, roll_layers.sum()) {
    result.has(evenly([roll_layers.sum()], height)) and result.has(evenly(roll_layers, height))
  }

  total = roll_layers.sum()
  var splits: List<Split> = [evenly([total], max_height)]
  for height in reverse 1..=min(max_height, total) {
    splits.push_unique(evenly([total], height))
    splits.push_unique(evenly(roll_layers, height))
  }

  splits.sorted_by(split => split.stacks.size)
}

// Divides each run of layers into as few stacks as it can, whose heights differ by at most one.
pub fn evenly(runs: [Size], max_height: Size) -> Split {
  require max_height >= 1

  claim result.fits(runs.sum(), max_height)
  claim result.stacks.size == runs.sum(run => run.ceil_div(max_height))

  // No stack has layers of two runs.
  claim every stack in result.stacks { is_in_one_run(stack, runs) }

  var split = Split {}
  for index, run in runs {
    invariant split.stacks.size == runs[..index].sum(earlier => earlier.ceil_div(max_height))

    var left = run
    while left > 0 {
      invariant split.fits(runs[..index].sum() + run - left, max_height)
      invariant split.stacks.size + left.ceil_div(max_height)
        == runs[..index].sum(earlier => earlier.ceil_div(max_height)) + run.ceil_div(max_height)

      height = left.ceil_div(left.ceil_div(max_height))
      split.add_stack(height)
      left -= height
    }
  }

  split
}

spec fn is_in_one_run(stack: Stack, runs: [Size]) -> Bool {
  any index in 0..runs.size {
    runs[..index].sum() <= stack.start and stack.end <= runs[..index + 1].sum()
  }
}

// Divides each run evenly, under a height limit of its own.
pub fn apart(runs: [Size], heights: [Size]) -> Split {
  require heights.size == runs.size, heights.all(height => height >= 1)

  claim result.stacks.size == range_list(0, runs.size).sum(at => runs[at].ceil_div(heights[at]))
  claim every limit: Size {
    if limit >= 1 and every height in heights { height <= limit } {
      result.fits(runs.sum(), limit) and result.stacks.size >= runs.sum(run => run.ceil_div(limit))
    }
  }

  var whole = Split {}
  for done, run in runs {
    invariant whole.stacks.size == range_list(0, done).sum(at => runs[at].ceil_div(heights[at]))
    invariant every limit: Size {
      if limit >= 1 and every height in heights { height <= limit } {
        whole.fits(runs[..done].sum(), limit)
      }
    }

    proof lower_takes_more(run, heights[done])
    whole.append(evenly([run], heights[done]))
  }

  whole
}

// Adds the stacks of another split, for the layers that come next in the order.
fn Split.append(edit self, next: Split) {
  claim @layer_count == old @layer_count + next.layer_count
  claim @stacks.size == old @stacks.size + next.stacks.size
  claim every limit: Int {
    if (old self).fits(old @layer_count, limit) and next.fits(next.layer_count, limit) {
      @fits(@layer_count, limit)
    }
  }

  for done, stack in next.stacks {
    invariant @layer_count == old @layer_count + layers_before(next.stacks, done)

    @add_stack(stack.height())
  }
}

fn Split.add_stack(edit self, height: Size) {
  require height >= 1

  end = @layer_count + height
  @stacks.push(Stack { start: @layer_count, end })
  @layer_count = end
}

proof fn lower_takes_more(layers: Size, height: Size) {
  require height >= 1

  claim every limit: Size {
    if height <= limit { layers.ceil_div(limit) <= layers.ceil_div(height) }
  }
}
