// Chooses the stacks and the wait.
import ./job { layers_of }
import ./model { Cut, Model }
import ./needs { Needs }
import ./own_heights { is_own_split }
import ./safety { is_safe, is_within_tolerance, split_holds }
import ./search
import ./split as splits { Split }

// `ready` is the index of the cut to recommend. If it's none, no split works, and this is the one
// with the fewest stacks.
pub data Plan { split: Split, cuts: List<Cut>, ready: Size? }

// The cut to recommend, or else the one after the longest wait.
pub fn Plan.shown_cut(self) -> read Cut {
  claim if @ready is some(ready) { result == @cuts[ready] } else { @cuts.last() == result }

  @cuts[@ready else (@cuts.size - 1)]
}

// Returns the best of the splits that work, with its shortest wait.
pub fn recommend(model: Model) -> Plan {
  claim if succeeds {
    result.split.fits(layers_of(model.job.rolls), model.job.max_stack_layers)
  }

  // The cuts are the model's for this split. There's one for each wait, with each layer once.
  claim if succeeds { result.cuts == model.forecast(result.split) }
  claim if succeeds {
    result.cuts.size == model.wait_count and every index, cut in result.cuts {
      cut.minutes == model.waits()[index] and cut.has_layers(0, result.split.layer_count)
    }
  }

  // The recommended wait is safe, and so is every longer one.
  claim if succeeds and result.ready is some(ready) {
    ready < result.cuts.size and every later in ready..result.cuts.size {
      is_within_tolerance(model.job, result.cuts[later])
    }
  }

  // The wait before it isn't safe.
  claim if succeeds and result.ready is some(ready) and ready > 0 {
    not is_within_tolerance(model.job, result.cuts[ready - 1])
  }

  // A split whose longest wait is safe does get a recommendation.
  claim if succeeds and result.ready is none and result.cuts.last() is some(longest) {
    not is_within_tolerance(model.job, longest)
  }

  // The cut that's shown, whose wait is printed, is the safe one. No shorter wait is safe.
  claim if succeeds and result.ready is not none {
    is_within_tolerance(model.job, result.shown_cut())
      and is_safe(model, result.split, result.shown_cut().minutes)
  }

  claim if succeeds and result.ready is not none {
    every minutes in model.waits() {
      if minutes < result.shown_cut().minutes { not is_safe(model, result.split, minutes) }
    }
  }

  // The split is one of those that are tried. If any of them has a safe wait, there's a
  // recommendation with fewer stacks, or with as many and no longer a wait.
  spec usual = splits.candidates(model.job.roll_layers(), model.job.max_stack_layers)
  claim if succeeds { usual.has(result.split) or is_own_split(model, result.split) }
  claim if succeeds {
    every other: Split {
      every minutes in model.waits() {
        if (usual.has(other) or is_own_split(model, other)) and is_safe(model, other, minutes) {
          result.ready is not none
            and (result.split.stacks.size, result.shown_cut().minutes)
              <= (other.stacks.size, minutes)
        }
      }
    }
  }

  var known = Needs(model, :waits)
  best = search.best_split(model, edit known)
  split = best?.split else splits.candidates(model.job.roll_layers(), model.job.max_stack_layers)[0]
  cuts = model.forecast(split)
  prove every rest_index, cut in cuts {
    is_within_tolerance(model.job, cut) == split_holds(model, split, rest_index)
  } by {
    safety.cut_matches_split(model, split, cut, rest_index)
  }

  ready = safety.first_lasting(model.job, cuts)
  prove if best is some(found) { ready is some(at) and cuts[at].minutes <= found.need }

  Plan { split, cuts, ready }
}
