// Puts a machine back together after a job.
import ./instance { Instance }
import ./job { Job, Step }
import ./job_spec { takes_off }

// The reverse of a `step`. `new` has those of its pieces that were bought. `seals` has the seals
// that it spoiled and that have no step of their own, so they're renewed as it closes their joint.
pub data Fitting { step: Step, new: List<Instance>, seals: List<Instance> }

spec fn renews(fitting: Fitting, piece: Instance) -> Bool {
  fitting.new.has(piece) or fitting.seals.has(piece)
}

pub fn put_back(job: Job) -> List<Fitting> {
  // Nothing is left off: it's the removal order reversed, with the same pieces.
  claim result.size == job.steps.size
  claim every at, fitting in result { identical(fitting.step, job.steps[result.size - 1 - at]) }

  // Each piece that's bought is fitted exactly once, and nothing else is called new.
  claim every piece: Instance {
    job.bought.has(piece) == any fitting in result { renews(fitting, piece) }
  }

  claim every later in 0..result.size {
    every earlier in 0..later {
      every piece: Instance {
        not (renews(result[earlier], piece) and renews(result[later], piece))
      }
    }
  }

  claim every fitting in result { is_fitting(job, fitting) }

  bought = Set.of(job.bought)
  removed = pieces_removed(job.steps)
  last = job.steps.size - 1
  fittings =
    List.filled_by(job.steps.size, at => fitting_for(job.steps[last - at], bought, removed))
  prove every at, fitting in fittings {
    identical(fitting.step, job.steps[last - at]) and is_fitting(job, fitting)
  }

  prove every piece in job.bought {
    any fitting in fittings { renews(fitting, piece) }
  } by {
    if job.steps.find_where(step => step.pieces.has(piece)) is some(at) {
      prove renews(fittings[last - at], piece)
    } else if job.steps.find_where(step => step.spoils.has(piece)) is some(at) {
      prove renews(fittings[last - at], piece)
    }
  }

  fittings
}

// A new piece goes in at its own step if it has one, and otherwise where it was spoiled.
spec fn is_fitting(job: Job, fitting: Fitting) -> Bool {
  (fitting.new + fitting.seals).all_distinct(piece => piece) and every piece: Instance {
    fitting.new.has(piece) == (fitting.step.pieces.has(piece) and job.bought.has(piece))
      and fitting.seals.has(piece)
        == (fitting.step.spoils.has(piece) and not takes_off(job.steps, piece))
  }
}

fn pieces_removed(steps: [Step]) -> Set<Instance> {
  claim every piece: Instance { result.has(piece) == takes_off(steps, piece) }

  var removed = Set<Instance>()
  for step in steps { removed.extend(step.pieces) }
  removed
}

fn fitting_for(step: Step, bought: Set<Instance>, removed: Set<Instance>) -> Fitting {
  proved require step.pieces.all_distinct(piece => piece) and step.spoils.all_distinct(seal => seal)
  proved require every piece in step.pieces { removed.has(piece) }
  claim identical(result.step, step) and (result.new + result.seals).all_distinct(piece => piece)
  claim every piece: Instance {
    result.new.has(piece) == (step.pieces.has(piece) and bought.has(piece))
      and result.seals.has(piece) == (step.spoils.has(piece) and not removed.has(piece))
  }

  Fitting {
    step,
    new: step.pieces.filter(piece => bought.has(piece)),
    seals: step.spoils.filter(seal => not removed.has(seal)),
  }
}
