import ../geometry/space { Vector }
import ../rules/machine { Machine }
import ../samples/samples { Sample }
import ./camera { Orbit }

test "a tag for something out of sight waits at the edge, and points the way" {
  camera = Orbit {}.camera(Vector {}, 100, 800, 600)
  tag = Tag { use: Machine(Sample.own.design()).place([]), x: 400, y: 450, heading: none }
  expect keep_in_sight(tag, camera) == tag
  expect keep_in_sight(Tag { ..tag, y: 1100 }, camera) == Tag { ..tag, y: 500, heading: 90.0 }
}
