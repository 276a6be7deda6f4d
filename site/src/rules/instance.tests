import ../samples/samples { Sample }
import ./address { read_address }
import ./fixtures { engine, piece_at }

fn stem(head: Int, valve: Int) -> Instance {
  Instance { address: read_address("head/valve/stem"), copies: [head, valve, 0] }
}

test "every copy of a place is listed, in every copy of the assemblies round it" {
  expect Choice { instance: stem(1, 1), scope: :all_copies }.instances(Machine(engine()))
    == [stem(0, 0), stem(0, 1), stem(0, 2), stem(1, 0), stem(1, 1), stem(1, 2)]
}

test "a copy is in its own copy of an assembly, and no other" {
  valve = stem(1, 2).parent()
  expect stem(1, 2).is_inside(valve) and valve.is_within(valve) and not valve.is_inside(valve)
  expect not stem(0, 2).is_within(valve) and not stem(1, 1).is_within(valve)
}

test "if the chosen copy has gone, another is chosen" {
  expect piece_at("base/foot 7/pad").nearest_in(Machine(Sample.pump.design())).copies == [0, 3, 0]
}
