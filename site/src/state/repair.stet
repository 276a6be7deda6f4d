// The job that the page shows.
import ../rules/job { plan_job }
import ../rules/refit { Fitting, put_back }
import ./listing
import ./workshop

// With an empty list, the job is the chosen part's, and the whole machine's has no steps.
live to_replace = if listing.has_entries {
  listing.list.instances()
} else if workshop.target.address.is_empty() {
  []
} else {
  workshop.choice.instances(workshop.machine)
}

pub live job = plan_job(workshop.machine, @to_replace)
pub live steps = @job.steps
pub live fittings = put_back(@job)
pub live has_job = not @steps.is_empty()

// The fitting that reverses the step at `at`.
pub fn fitting_of(at: Int) -> Fitting? { @fittings.get(@fittings.size - 1 - at) }

pub fn is_replaced_at(at: Int) -> Bool {
  @steps.get(at) is some(step) and not @job.replaced_at(step).is_empty()
}
