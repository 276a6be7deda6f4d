// Puts a machine back together after a job.
import ./instance { Instance }
import ./job { Job, Step }
import ./job_spec { takes_off }

// The reverse of a `step`. `new` has those of its pieces that were bought. `seals` has the seals
// that it spoiled and that have no step of their own, so they're renewed as it closes their joint.
pub data Fitting { step: Step, new: List<Instance>, seals: List<Instance> }

spec fn renews(fitting: Fitting, piece: Instance) -> Bool {
  fitting.new.has(piece) or fitting.seals.has(piece)
}

pub fn put_back(job: Job) -> List<Fitting> {
  // Nothing is left off: it's the removal order reversed, with the same pieces.
  claim result.size == job.steps.size
  claim every at, fitting in result { identical(fitting.step, job.steps[result.size - 1 - at]) }

  // Each piece that's bought is fitted exactly once, and nothing else is called new.
  claim every piece: Instance {
    job.bought.has(piece) == any fitting in result { renews(fitting, piece) }
  }

  claim every fitting in result { (fitting.new + fitting.seals).all_distinct(piece => piece) }
  claim every later in 0..result.size {
    every earlier in 0..later {
      every piece: Instance { not (renews(result[earlier], piece) and renews(result[later], piece)) }
    }
  }

  // A new piece goes in at its own step if it has one, and otherwise where it was spoiled.
  claim every fitting in result {
    every piece in job.bought {
      fitting.new.has(piece) == fitting.step.pieces.has(piece)
        and fitting.seals.has(piece)
          == (fitting.step.breaks.has(piece) and not takes_off(job.steps, piece))
    }
  }

  bought = Set.of(job.bought)
  removed = Set.of(job.steps.flat_map(step => step.pieces))
  job.steps.reversed().map(step => Fitting {
    step,
    new: step.pieces.filter(piece => bought.has(piece)),
    seals: step.breaks.filter(seal => not removed.has(seal)),
  })
}
