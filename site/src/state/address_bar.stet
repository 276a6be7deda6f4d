// The page's address, which names the job for a reload or for a link to a friend. It's read once,
// as the page opens, and from then on it follows what's chosen and listed.
import router
import ../rules/address { write_address }
import ../rules/instance { Choice }
import ../rules/job_list { JobList }
import ../rules/machine { Machine }
import ../rules/page_address { read_choice, read_list, write_copies, write_list }
import ../samples/samples { Sample }
import ./listing
import ./workshop

live original = Machine(workshop.sample.design()) catch _ { panic("the samples are tested") }

pub fn read_sample() -> Sample {
  Sample.from_name(router.query("machine") else "") else Sample.pump
}

pub fn read_chosen(sample: Sample) -> Choice {
  read_choice(router.query("part") else sample.first_job, router.query("copy") else "")
}

// It also returns a name for each entry that the machine doesn't have.
pub fn read_listed() -> (JobList, List<Text>) {
  read_list(router.query("job") else "", workshop.machine, @original)
}

live written_list = write_list(listing.list, @original)

task update_address {
  restart on workshop.sample, workshop.choice, @written_list

  (machine, part) = (workshop.sample.name, write_address(workshop.target.address))
  copies = write_copies(workshop.choice)
  if listing.has_entries {
    router.replace("?machine={machine}&part={part}&copy={copies}&job={@written_list}")
  } else {
    router.replace("?machine={machine}&part={part}&copy={copies}")
  }
}
