import ../words/steps { instruction }
import ./address { read_address, write_address }
import ./fixtures { engine, job_at, job_on }
import ./instance { Scope }

fn job_for(target: Str, scope: Scope) -> Job {
  job_at(Machine(engine()), read_address(target), scope)
}

fn Job.listed_steps(self) -> Text {
  @steps.map(step => "{step.pieces.size} {write_address(step.place.address)}").join(", ")
}

fn Job.listed_purchases(self) -> Text {
  @purchases.map((item, count) => "{count} {item}").join(", ")
}

test "to reach one copy, only one of each subassembly is opened" {
  job = job_for("head/valve/stem", :one_copy)
  expect job.listed_steps()
    == "4 bolt, 1 cover, 1 gasket, 1 head, 5 head/bolt, 1 head/valve, 2 head/valve/ring, "
      + "1 head/valve/stem"
  expect job.listed_purchases() == "1 gasket, 2 ring, 1 stem"
  expect job.tools == ["Wrench", "Scraper", "Hoist", "Pick"]
}

test "to reach every copy, the quantities multiply" {
  job = job_for("head/valve/stem", :all_copies)
  expect job.listed_steps()
    == "4 bolt, 1 cover, 1 gasket, 2 head, 10 head/bolt, 6 head/valve, 12 head/valve/ring, "
      + "6 head/valve/stem"
  expect job.listed_purchases() == "1 gasket, 12 ring, 6 stem"
}

test "a subassembly that's lifted whole keeps its seals, and needs none of their tools" {
  job = job_for("piston", :one_copy)
  expect job.listed_steps() == "4 bolt, 1 cover, 1 gasket, 2 head, 1 piston"
  expect job.listed_purchases() == "1 gasket, 1 piston"
  expect job.tools == ["Wrench", "Scraper", "Hoist"]
}

test "a seal is bought if its joint is opened, though it isn't in the way" {
  expect job_for("cover", :one_copy).listed_purchases() == "1 cover, 1 gasket"
  expect job_for("bolt", :all_copies).listed_purchases() == "4 bolt"
}

test "a seal that's the target isn't bought twice" {
  expect job_for("gasket", :one_copy).listed_purchases() == "1 gasket"
}

test "a seal that can be used again isn't bought" {
  var design = engine()
  design.items["gasket"].is_single_use = false
  expect job_at(Machine(design), ["cover"], :one_copy).listed_purchases() == "1 cover"
}

test "a seal is spoiled by one step at most, and not after it has been removed" {
  steps = job_for("head/valve/stem", :one_copy).steps
  expect steps.flat_map(step => step.spoils.map(seal => (step.place.name(), seal.address)))
    == [("Cover", read_address("gasket"))]
}

test "spoiled seals multiply as removed ones do" {
  var design = engine()
  design.items["valve"].slots[0].ties.retain(tie => tie.bond == :seals)
  (scope, rings, stems) = each((Scope.one_copy, 2, 1), (Scope.all_copies, 12, 6))
  job = job_at(Machine(design), read_address("head/valve/stem"), scope)
  expect job.listed_steps()
    .ends_with("head/valve, {stems} head/valve/stem, {rings} head/valve/ring")
  expect job.listed_purchases() == "1 gasket, {rings} ring, {stems} stem"
}

test "a copy that's stacked over the chosen one is bought only if it's single-use" {
  (is_single_use, expected) = each((true, "1 gasket, 2 ring"), (false, "1 gasket, 1 ring"))
  var design = engine()
  design.items["valve"].slots[0].seat.pitch = 1.0
  design.items["ring"].is_single_use = is_single_use
  job = job_on(Machine(design), ["head 2/valve 3/ring 2"])
  expect job.listed_purchases() == expected
  expect job.steps[5..].map(step => instruction(job, step))
    == ["Lift out Valve to open", "Remove Ring, after the 1 stacked over it"]
}
