// The stops on a walk through a job, which goes through its steps and then back.
import ./job { Job }

pub type Direction = taking_off | putting_back

// `number` counts from 0 over the whole walk. `step` is the position in the removal order of the
// step that's being done, or reversed.
pub data Stop { number: Int, direction: Direction, step: Int }

pub fn stop_count(job: Job) -> Int { 2 * job.steps.size }

// Returns none if the walk has no such stop.
pub fn stop_at(job: Job, number: Int) -> Stop? {
  if not (0 <= number < stop_count(job)) { return none }
  if number < job.steps.size { return Stop { number, direction: :taking_off, step: number } }
  Stop { number, direction: :putting_back, step: stop_count(job) - 1 - number }
}
