import ../rules/address { read_address }
import ../rules/fixtures { job_at }
import ../rules/job { Job, Step }
import ../rules/machine { Machine }
import ../rules/shopping { shopping_list }

pub data Sheet { steps: Text, tools: Text, buy: Text }

// The job of replacing one copy of the part at `address`.
pub fn sheet(machine: Machine, address: Str) -> Sheet {
  sheet_of(machine, job_at(machine, read_address(address)))
}

pub fn counted_names(steps: [Step]) -> Text {
  names = steps.map(step => {
    count = step.pieces.size
    if count > 1 { "{count} × {step.place.name()}" } else { step.place.name() }
  })

  names.join(", ")
}

pub fn sheet_of(machine: Machine, job: Job) -> Sheet {
  Sheet {
    steps: counted_names(job.steps),
    tools: job.tools.map(tool => "{tool}").join(", "),
    buy: shopping_list(machine, job).map(line => "{line.count} {line.name}").join(", "),
  }
}
