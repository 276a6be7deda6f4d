// downloaded/ has the machines as the page's first version saved them, and the jobs that it gave
// for them. People have such files, so these are never brought up to date.
import json
import test_tabs { open_tab }
import ../helpers { NoGraphics, instructions, restore }
import ../rules/address { write_address }
import ../rules/design { Design }
import ../rules/fixtures { job_at }
import ../rules/machine { Machine }
import ../stage/painter { Graphics }
import ./samples { Sample }
import ./sheets { counted_names, sheet_of }

const files = embed "downloaded/"

fn file(name: Str) -> Text {
  (_, bytes) = files.first_where(pair => pair.0 == name) else panic("no such file")
  bytes.utf8_lossy()
}

fn downloaded(sample: Sample) -> Machine {
  Machine(json.decode_strict<Design>(file("{sample.name}.json")))
}

// The first version gave a spoiled seal no step, so those steps and their tools are left out.
fn jobs(machine: Machine) -> List<Text> {
  machine.places[1..].map(place => {
    job = job_at(machine, place.address)
    needed = job.steps.filter(step => step.is_needed())
    tools = Set.of(needed.flat_map(step => step.place.item.tools)).map(tool => "{tool}")
    "{counted_names(needed)} | {tools.join(", ")} | {sheet_of(machine, job).buy}"
  })
}

// The fan's feet and their screws have been regrouped, so they're only in the totals.
fn parts(machine: Machine) -> List<Text> {
  machine.places
    .map(place => "{write_address(place.address)}: {place.count} {place.slot.item}")
    .filter(line => not line.starts_with("stand/foot") and not line.starts_with("stand/screw"))
}

fn totals(machine: Machine) -> List<Text> {
  items = machine.design.items.filter((_, item) => item.role != :assembly)
  items.map((id, item) => "{machine.total(id)} {item.name} {item.size}").sorted()
}

test "each machine in downloaded/ has the jobs that are recorded beside it" {
  sample = each(Sample.pump, Sample.hub, Sample.fan)
  expect jobs(downloaded(sample)).join("\n") == file("{sample.name}-jobs.txt").trim()
}

test "each job on a machine in downloaded/ takes off every seal that it spoils" {
  machine = downloaded(each(Sample.pump, Sample.hub, Sample.fan))
  for place in machine.places[1..] {
    steps = job_at(machine, place.address).steps
    removed = steps.flat_map(step => step.pieces)
    expect steps.flat_map(step => step.spoils).all(seal => removed.has(seal))
  }
}

test "a saved machine keeps its own jobs until the original is restored"
    with test_tabs, Graphics = NoGraphics {} {
  tab = open_tab("/?part=motor/terminal-box/lid")
  tab.store(:local, "machines", `{"designs": {"pump": ` + file("pump.json") + "}}")
  tab.reload()
  expect instructions(tab).size == 12
  restore(tab)
  expect instructions(tab) == ["Undo 4 × Lid screw", "Remove Lid", "Remove Lid gasket"]
}

test "each sample has the same parts as its file in downloaded/, and as many of each" {
  sample = each(Sample.pump, Sample.hub, Sample.fan)
  expect parts(Machine(sample.design())) == parts(downloaded(sample))
  expect totals(Machine(sample.design())) == totals(downloaded(sample))
}
