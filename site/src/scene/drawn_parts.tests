import ../rules/address { read_address }
import ../samples/samples { Sample }

fn origins(address: Str) -> List<List<Int>> {
  parts = drawn_parts_of(Machine(Sample.pump.design()))
  points = parts
    .filter(part => part.instance.address == read_address(address))
    .map(part => part.frame.origin)
  points.map(point => [point.x, point.y, point.z].map(length => length.round().to_int_clamped()))
}

test "copies go evenly round the axis, or along it if they have a pitch" {
  expect origins("motor/tie-bolt")
    == [[158, 39, 39], [158, -39, 39], [158, -39, -39], [158, 39, -39]]
  expect origins("base-bolt") == [[-32, -112, 0], [-17, -112, 0]]
}

test "a subassembly that faces outward takes its parts with it" {
  expect origins("motor/terminal-box/lid-gasket") == [[70, 84, 0]]
}
