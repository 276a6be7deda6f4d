import ../rules/address { read_address }
import ../rules/job { plan_job }
import ../rules/machine { Machine }
import ../rules/wording { shopping_list }

pub data Sheet { steps: Text, tools: Text, buy: Text }

// The job of replacing one copy of the part at `address`.
pub fn sheet(machine: Machine, address: Str) -> Sheet {
  job = plan_job(machine, read_address(address), :one_copy)
  steps = job.steps.map(step => {
    if step.count > 1 { "{step.count} × {step.place.name()}" } else { step.place.name() }
  })

  Sheet {
    steps: steps.join(", "),
    tools: job.tools.map(tool => "{tool}").join(", "),
    buy: shopping_list(machine, job).map(line => "{line.count} {line.name}").join(", "),
  }
}
