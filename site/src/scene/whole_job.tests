import ../rules/address { read_address }
import ../rules/drafting { assembly, slot }
import ../rules/fixtures { job_at }
import ../rules/instance { Scope }
import ../rules/job { plan_job }
import ../samples/samples { Sample }
import ./drawn_parts { drawn_parts_of }
import ./picture { picture_of }

const desktop = Viewport { width: 740, height: 800, side: 56, end: 100 }
const phone = Viewport { width: 360, height: 414, side: 56, end: 100 }

data Shot { parts: List<DrawnPart>, looks: List<Look>, camera: Camera, balloons: List<Balloon> }

fn shoot(machine: Machine, job: Job, room: Viewport) -> Shot {
  parts = drawn_parts_of(machine)
  picture = picture_of(parts, whole_job(machine, parts, job, 1.0, room))
  camera =
    Orbit {}.swung(picture.swing).camera(picture.center, picture.radius, room.width, room.height)
  balloons = job_balloons(parts, picture.looks, step_anchors(machine, parts, job), camera, room)
  Shot { parts, looks: picture.looks, camera, balloons }
}

fn Shot.outline_of(self, at: Int) -> Bounds {
  outline(@parts[at].bounds.moved(@looks[at].offset), @camera)
}

fn Bounds.has(self, x: F64, y: F64) -> Bool {
  @low.x - 0.5 <= x <= @high.x + 0.5 and @low.y - 0.5 <= y <= @high.y + 0.5
}

fn check_picture(machine: Machine, job: Job, room: Viewport) {
  shot = shoot(machine, job, room)
  clear = Bounds {
    low: vector(room.side, room.end, 0),
    high: vector(room.width - room.side, room.height - room.end, 0),
  }

  for at, part in shot.parts {
    comes_off = job.steps.any(step => part.is_in_any(step.pieces))
    expect shot.looks[at].is_solid() == comes_off and not shot.looks[at].is_gone()
    box = shot.outline_of(at)
    if comes_off {
      expect clear.has(box.low.x, box.low.y) and clear.has(box.high.x, box.high.y)
    }
  }

  expect shot.balloons.map(balloon => balloon.step) == List.filled_by(job.steps.size, at => at)
  for balloon in shot.balloons {
    (x, y) = (balloon.middle.x, balloon.middle.y)
    expect clear.has(x - 12, y - 12) and clear.has(x + 12, y + 12)
    expect shot.balloons.count(other => other.middle.distance_to(balloon.middle) < 26.0) == 1
    expect List.filled_by(shot.parts.size, at => at).any(at => {
      shot.parts[at].is_in_any(job.steps[balloon.step].pieces)
        and shot.outline_of(at).has(balloon.tip.x, balloon.tip.y)
    })
  }
}

test "any part's job is all in view, with the rest faded and a clear balloon on each step's part" {
  set_time_limit(120s)
  machine = Machine(each(Sample.all).design())
  (scope, room) = (each(Scope.all), each(desktop, phone))
  for place in machine.places[1..] {
    check_picture(machine, job_at(machine, place.address, scope), room)
  }
}

test "so is a job on every part of a machine" {
  machine = Machine(each(Sample.all).design())
  job = plan_job(machine, drawn_parts_of(machine).map(part => part.instance))
  check_picture(machine, job, each(desktop, phone))
}

test "the rotor's balloon is on its shaft, and the shaft key is lifted clear of the impeller" {
  machine = Machine(Sample.pump.design())
  job = job_at(machine, read_address("motor/rotor/front-bearing"))
  shot = shoot(machine, job, desktop)
  anchors = step_anchors(machine, shot.parts, job).filter_map(anchor => anchor?.part)
  expect [4, 5, 13].map(step => shot.parts[anchors[step]].item) == ["impeller", "key", "shaft"]
  tip = shot.balloons[5].tip
  expect not shot.outline_of(anchors[4]).has(tip.x, tip.y)
}

test "an empty subassembly has a balloon, with nothing to point at" {
  var design = Sample.own.design()
  design.items["box"] = assembly("Box", [])
  design.items["machine"].slots.push(slot("box", blocks: "nut"))
  machine = Machine(design)
  balloons = shoot(machine, job_at(machine, ["nut"]), desktop).balloons
  expect balloons.map(balloon => balloon.tip == balloon.middle) == [true, false]
}

test "balloons shrink to fit a picture that's too small for them, and none is left out" {
  machine = Machine(Sample.pump.design())
  job = job_at(machine, read_address("motor/rotor/front-bearing"))
  balloons = shoot(machine, job, Viewport { ..phone, width: 200, height: 290 }).balloons
  expect balloons.size == 16
  for balloon in balloons {
    expect balloons.count(other => other.middle.distance_to(balloon.middle) < 2 * balloon.radius)
      == 1
  }
}
