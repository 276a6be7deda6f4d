import ../rules/machine { Machine }
import ./sheets { Sheet, sheet }

fn job(address: Str) -> Sheet { sheet(Machine(pump()), address) }

const wet_end =
  "6 × Casing bolt, Casing, Casing gasket, Impeller locknut, Impeller, Shaft key, Mechanical seal"

const fan_end = "3 × Cowl screw, Fan cowl, Fan circlip, Cooling fan"

test "the lid is under four screws and nothing else" {
  expect job("motor/terminal-box/lid") == Sheet {
    steps: "4 × Lid screw, Lid, Lid gasket",
    tools: "PH2 screwdriver",
    buy: "1 Lid, 1 Lid gasket",
  }
}

test "the cooling fan is reached from the back" {
  expect job("motor/cooling-fan")
    == Sheet { steps: fan_end, tools: "PH2 screwdriver, Circlip pliers", buy: "1 Cooling fan" }
}

test "the crush washer is under the drain plug and nothing else" {
  expect job("casing/crush-washer")
    == Sheet { steps: "Drain plug, Crush washer", tools: "17 mm wrench", buy: "1 Crush washer" }
}

test "what's on the outside is replaced with the motor, the casing and the base bolted on" {
  (address, steps) = each(
    ("motor/terminal-box", "Terminal box"),
    ("motor/terminal-box/screw", "Lid screw"),
    ("motor/terminal-box/lid-gasket", "4 × Lid screw, Lid, Lid gasket"),
    ("motor/terminal-box/box", "4 × Lid screw, Lid, Lid gasket, Box"),
    ("motor/screw", "Cowl screw"),
    ("motor/cowl", "3 × Cowl screw, Fan cowl"),
    ("motor/circlip", "3 × Cowl screw, Fan cowl, Fan circlip"),
    ("casing/drain-plug", "Drain plug, Crush washer"),
    ("casing/outlet", "Outlet"),
    ("base/foot", "Foot"),
    ("base/foot/pad", "Foot screw, 2 × Washer, Rubber pad"),
  )
  expect job(address).steps == steps
  expect not job(address).buy.contains("Casing gasket")
}

test "the motor comes off with its cowl and its terminal box on it" {
  expect job("motor").steps == "{wet_end}, 4 × Motor bolt, Motor"
}

test "the rotor is lifted out for its front bearing, with the motor on its bracket" {
  expect job("motor/rotor/front-bearing") == Sheet {
    steps: "{wet_end}, {fan_end}, 4 × Tie bolt, Rear shield, Rotor, Bearing circlip, Front bearing",
    tools: "13 mm wrench, Soft mallet, Scraper, 24 mm socket, Two-jaw puller, Pliers, Seal pick, "
      + "PH2 screwdriver, Circlip pliers, 8 mm wrench, Bearing puller",
    buy: "1 Ball bearing, 1 Casing gasket, 1 Impeller locknut, 1 Mechanical seal",
  }
}

test "the rear bearing is pulled off the end of the shaft, with the wet end closed" {
  rear = job("motor/rotor/rear-bearing")
  expect rear.steps == "{fan_end}, 4 × Tie bolt, Rear shield, Rear bearing"
  expect rear.buy == "1 Ball bearing"
}

test "the front shield faces the bracket, so the motor is lifted out for it" {
  expect job("motor/front-shield").steps
    == "{wet_end}, 4 × Motor bolt, Motor, {fan_end}, 4 × Tie bolt, Front shield"
}

test "the casing gasket is scraped off before the backplate that it's stuck to" {
  expect job("backplate").steps
    == "6 × Casing bolt, Casing, Casing gasket, Impeller locknut, "
      + "Impeller, Shaft key, Mechanical seal, Backplate"
  expect job("backplate").tools.contains("Scraper")
}

test "the volute is stripped where it is, and then knocked off" {
  expect job("casing/volute") == Sheet {
    steps: "6 × Casing bolt, Outlet, Drain plug, Crush washer, Volute, Casing gasket",
    tools: "13 mm wrench, Pipe wrench, 17 mm wrench, Soft mallet, Scraper",
    buy: "1 Volute, 1 Crush washer, 1 Casing gasket",
  }
}

test "the feet and the bare terminal box are screwed on" {
  expect pump().items["box"].tools == ["PH2 screwdriver"]
  expect job("base/foot").tools == "PH2 screwdriver"
  expect job("base/pedestal").tools == "13 mm wrench, PH2 screwdriver"
}
