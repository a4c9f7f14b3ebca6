// Works out which parts of a stack stick and which slip during one step of time.
//
// Layers are listed from the table up, and their cells from the free end to the middle of the
// table, which doesn't move. Under the outer edge of each cell is a joint with whatever lies below.
// A joint sticks until its force reaches its grip, and then slips at that force (Coulomb friction).
//
// The unknowns are the pulls, where a cell's pull is its own tension plus those of all the cells
// above it. A joint's force is then its cell's pull less the pull of the next cell toward the end.
// The true pulls are those with the least complementary energy that keep every joint within its
// grip. That's a convex problem with one answer, which a primal-dual interior point method finds.
import ./network { Network }

// During the step, a cell's length changes by its free change plus compliance times its tension.
// Lengths are in meters, and forces are in newtons per meter of the fabric's width.
pub data Cell { free_change: F64, compliance: F64, grip: F64 }

// The method didn't converge. No job is known to cause this.
pub data Unbalanced {}

const max_iterations = 200

// How much of the way to a limit one iteration may go.
const step_margin = 0.995

// One direction of a joint. At the answer, either its spare grip or its slip is 0.
data Direction { spare_grip: F64, slip: F64 }
data Joint { inward: Direction, outward: Direction }

// Returns each cell's tension. `cells` has one layer after another, with `per_layer` cells in each.
// `accuracy` is about how far off a cell's change of length may be.
pub fn tensions(cells: [Cell], per_layer: Size, accuracy: F64) -> List<F64> {
  require per_layer > 0, cells.size > 0, cells.size % per_layer == 0

  softest = cells.map(cell => cell.compliance).max() else panic("there are cells")
  first_slip = accuracy + cells.sum(cell => cell.free_change.abs()) / F64(cells.size / per_layer)

  var pulls = List.filled(cells.size, 0.0)
  var joints = cells.map(cell => {
    unloaded = Direction { spare_grip: cell.grip, slip: first_slip }
    Joint { inward: unloaded, outward: unloaded }
  })

  // The first slips don't match the cells' lengths. This bounds what's left of that mismatch.
  var mismatch = first_slip, last_fraction = 0.0
  for _ in 0..max_iterations {
    gap = joints.sum(joint => joint.inward.gap() + joint.outward.gap()) / F64(2 * joints.size)
    if gap * softest <= accuracy * accuracy and mismatch <= accuracy {
      return tensions_of(pulls, per_layer)
    }

    // After a short step, aim nearer to the center, where there's room for a longer one.
    target_gap = gap * (1.0 - last_fraction).clamp(0.03, 0.3)
    changes = newton_step(cells, per_layer, pulls, joints, target_gap)
    last_fraction = advance(edit joints, changes, per_layer, target_gap)
    for index, change in changes { pulls[index] += last_fraction * change }
    mismatch *= 1.0 - last_fraction
  }

  fail Unbalanced {}
}

fn tensions_of(pulls: [F64], per_layer: Size) -> List<F64> {
  List.filled_by(pulls.size, index => {
    if index + per_layer < pulls.size {
      pulls[index] - pulls[index + per_layer]
    } else {
      pulls[index]
    }
  })
}

fn Direction.gap(self) -> F64 { @spare_grip * @slip }

// Returns the changes to the pulls that would bring every direction's gap to `target_gap`.
fn newton_step(
  cells: [Cell],
  per_layer: Size,
  pulls: [F64],
  joints: [Joint],
  target_gap: F64,
) -> List<F64> {
  var equations = Network(cells.size, per_layer), loads = List.filled(cells.size, 0.0)
  for index, tension in tensions_of(pulls, per_layer) {
    cell = cells[index]
    length_change = cell.free_change + cell.compliance * tension
    loads[index] -= length_change
    if index + per_layer < cells.size {
      equations.link(index, index + per_layer, cell.compliance)
      loads[index + per_layer] += length_change
    } else {
      equations.ground(index, cell.compliance)
    }

    Joint { inward, outward } = joints[index]
    weight = inward.slip / inward.spare_grip + outward.slip / outward.spare_grip
    slip = target_gap / inward.spare_grip - target_gap / outward.spare_grip
    loads[index] -= slip
    if index % per_layer > 0 {
      equations.link(index - 1, index, weight)
      loads[index - 1] += slip
    } else {
      equations.ground(index, weight)
    }
  }

  network.solve(equations, loads)
}

// Moves the joints by as much of a step as leaves every spare grip and slip above 0, and returns
// that fraction of the step.
fn advance(edit joints: [Joint], pull_changes: [F64], per_layer: Size, target_gap: F64) -> F64 {
  var changes = List<Joint>(), fraction = 1.0
  for index, joint in joints {
    force_change = pull_changes[index]
      - if index % per_layer > 0 { pull_changes[index - 1] } else { 0.0 }
    inward = joint.inward.change(-force_change, target_gap)
    outward = joint.outward.change(force_change, target_gap)
    fraction = min(fraction, min(joint.inward.room_for(inward), joint.outward.room_for(outward)))
    changes.push(Joint { inward, outward })
  }

  for index, change in changes {
    joints[index].inward.add(change.inward, fraction)
    joints[index].outward.add(change.outward, fraction)
  }

  fraction
}

fn Direction.change(self, grip_change: F64, target_gap: F64) -> Direction {
  slip_change = (target_gap - @gap() - @slip * grip_change) / @spare_grip
  Direction { spare_grip: grip_change, slip: slip_change }
}

// The fraction of a change, up to all of it, that can be made.
fn Direction.room_for(self, change: Direction) -> F64 {
  step_margin / max(step_margin, max(-change.spare_grip / @spare_grip, -change.slip / @slip))
}

fn Direction.add(edit self, change: Direction, fraction: F64) {
  @spare_grip += fraction * change.spare_grip
  @slip += fraction * change.slip
}
