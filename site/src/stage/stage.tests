// These tests run in Chromium, and read the canvas's own pixels.
import test_tabs { BrowserTab, TestColor, css, open_blank_tab, role, wait }
import ../helpers { add_to_job, chosen, find, is_orange, open_painted, pick }

with test_tabs

// The colors along a short line through the middle of the picture.
fn middle_colors(tab: BrowserTab) -> List<TestColor> {
  box = tab.bounding_box(css("canvas"))
  [-12.0, -6.0, 0.0, 6.0, 12.0].map(
    right => tab.color_at(css("canvas"), box.width / 2 + right, box.height / 2)
  )
}

test "the chosen part is painted orange, in the middle of the canvas" {
  set_time_limit(120s)
  tab = open_painted()
  expect middle_colors(tab).any(is_orange)
  expect tab.color_at(css("canvas"), 2.0, 2.0).a == 0
}

// A point of the canvas that's a little below the one that a step's balloon marks.
fn under_balloon(tab: BrowserTab, number: Int) -> (F64, F64) {
  canvas = tab.bounding_box(css("canvas"))
  leader = tab.bounding_box(css(".leader", text: "{number}"))
  (leader.x - canvas.x, leader.y + leader.height + 4.0 - canvas.y)
}

fn point_at_step(tab: BrowserTab, number: Int) {
  (x, y) = under_balloon(tab, number)
  tab.point_at(css("canvas"), x, y)
}

test "a balloon points at its step's part, and a click there centers that part" {
  set_time_limit(120s)
  tab = open_painted()
  point_at_step(tab, 13)
  expect tab.texts(css(".name-tag")) == ["Rear shield"]
  tab.pointer_down()
  tab.pointer_up()
  expect chosen(tab) == "Rear shield"
  expect middle_colors(tab).any(is_orange)
}

test "a drag turns the machine and chooses nothing, and the view can be reset" {
  set_time_limit(120s)
  tab = open_painted()
  before = tab.bounding_boxes(css(".leader"))
  point_at_step(tab, 13)
  tab.pointer_down()
  tab.point_at(css("canvas"), 300.0, 300.0)
  tab.pointer_up()
  expect chosen(tab) == "Front bearing"
  expect tab.bounding_boxes(css(".leader")) != before
  tab.click("Reset the view")
  expect tab.bounding_boxes(css(".leader")) == before
}

test "with no spread, the chosen part is back inside the machine until that's cut open" {
  set_time_limit(120s)
  tab = open_painted()
  tab.type("Spread", "0")
  expect middle_colors(tab).all(color => color.a == 255 and not is_orange(color))
  tab.click("Cut it in half")
  expect middle_colors(tab).any(is_orange)
}

test "each other use of the part has a tag in sight, which leads to it" {
  set_time_limit(120s)
  tab = open_painted()
  tab.click("Bicycle hub")
  expect tab.texts(css(".twin-tag")) == ["Left bearing", "Right bearing", "Outer bearing"]
  boxes = tab.bounding_boxes(css(".twin-tag"))
  for box in boxes {
    expect box.overlaps(tab.bounding_box(css("canvas")))
    expect boxes.count(other => other.overlaps(box)) == 1
  }

  tab.click(css(".twin-tag", text: "Left bearing"))
  expect chosen(tab) == "Left bearing"
}

test "the picture follows a part's list of shapes" {
  set_time_limit(120s)
  tab = open_painted()
  tab.click(role(:tab, "Edit"))
  for _ in 0..3 { tab.click("Delete shape 1") }
  expect not middle_colors(tab).any(is_orange)
  tab.click("Add a shape")
  pick(tab, "Form", "Box")
  tab.type("Depth", "30")
  tab.press("enter")
  expect middle_colors(tab).all(is_orange)
}

test "the machine starts out assembled, and glides to where it would have jumped" {
  set_time_limit(120s)
  tab = open_blank_tab()
  tab.set_frame_rate(4)
  tab.visit("/")
  expect not middle_colors(tab).any(is_orange)
  wait(2s)
  expect middle_colors(tab) == middle_colors(open_painted())
}

test "a name that's being typed is kept when a finger chooses another part" {
  set_time_limit(120s)
  tab = open_painted()
  tab.click(role(:tab, "Edit"))
  tab.type("Name in this place", "Noisy bearing")
  (x, y) = under_balloon(tab, 13)
  tab.finger_down(css("canvas"), x, y)
  tab.finger_up()
  expect chosen(tab) == "Rear shield" and tab.is_visible(role(:treeitem, "Noisy bearing"))
}

type Departure = finger | mouse | turned_tablet | reload

test "what's being typed is saved, however its field goes away" {
  set_time_limit(240s)
  tab = open_painted()
  tab.click(role(:tab, "Edit"))
  (x, y) = under_balloon(tab, 13)
  tab.type(each("Name", "Along the axis", "Tools"), "123.75")
  match each(Departure.all) {
    :finger => {
      tab.finger_down(css("canvas"), x, y)
      tab.finger_up()
    }
    :mouse => {
      tab.point_at(css("canvas"), x, y)
      tab.click(css("canvas"))
    }
    :turned_tablet => tab.resize(800, 1280)
    :reload => tab.reload()
  }

  expect tab.stored(:local, "machines") is some(saved) and saved.contains("123.75")
}

fn balloon_numbers(tab: BrowserTab) -> List<Text> { tab.texts(css(".stage .job-balloons text")) }

test "the whole job has every balloon in view, whatever the zoom was, until a part is chosen" {
  set_time_limit(240s)
  tab = open_painted()
  add_to_job(tab, ["rear bearing", "front bearing"])
  find(tab, "lid")
  expect tab.texts(css(".stage .legend li")) == ["Being replaced", "Lid"]
  tab.click("Zoom in")
  (width, height) = each((1400, 850), (1020, 600), (360, 740))
  tab.resize(width, height)
  tab.click("Show the whole job")
  expect balloon_numbers(tab) == List.filled_by(17, at => "{at + 1}")
  overlays = tab.bounding_boxes(css(".stage .legend, .floating"))
  for box in tab.bounding_boxes(css(".stage .job-balloons circle")) {
    expect box.overlaps(tab.bounding_box(css("canvas"))) and box.width >= 24.0
    expect not overlays.any(overlay => overlay.overlaps(box))
  }

  expect not tab.overflows_horizontally(css(".dock"))
  tab.resize(1400, 850)
  find(tab, "front bearing")
  expect balloon_numbers(tab) == [] and middle_colors(tab).any(is_orange)
}

test "what stays on is painted faintly, and a click there still chooses it" {
  set_time_limit(120s)
  tab = open_painted()
  find(tab, "lid")
  tab.click("Show the whole job")
  expect balloon_numbers(tab) == ["1", "2", "3"]
  box = tab.bounding_box(css("canvas"))
  column = List.filled_by(20, at => box.height * (0.5 + F64(at) / 50))
  colors = column.map(y => tab.color_at(css("canvas"), box.width / 2, y))
  expect colors.any(color => is_orange(color) and color.a == 255)
  faint = colors.find_where(color => 0 < color.a < 128) else panic("nothing is faded")
  tab.point_at(css("canvas"), box.width / 2, column[faint])
  tab.pointer_down()
  tab.pointer_up()
  expect chosen(tab) == "Box" and balloon_numbers(tab) == []
}

test "a walk comes back to the whole job, and Escape then leaves that" {
  set_time_limit(120s)
  tab = open_painted()
  for button in ["Show the whole job", "Walk me through it"] { tab.click(button) }
  expect balloon_numbers(tab) == []
  tab.press("escape")
  expect balloon_numbers(tab).size == 16
  tab.press("escape")
  expect balloon_numbers(tab) == [] and middle_colors(tab).any(is_orange)
}

test "the color key says whether a step's part is coming off or going back" {
  set_time_limit(120s)
  tab = open_painted("/?part=impeller")
  tab.click(css("#step-3"))
  expect tab.texts(css(".stage .legend li")) == ["Impeller", "Coming off now"]
  tab.click(css("#step-6"))
  expect tab.texts(css(".stage .legend li")) == ["Impeller", "Going back now"]
}
