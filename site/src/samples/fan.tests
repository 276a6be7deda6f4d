import ../rules/machine { Machine }
import ./sheets { Sheet, sheet }

fn job(address: Str) -> Sheet { sheet(Machine(fan()), address) }

const head = "4 × Guard clip, Front guard, Spinner, Blades, Guard nut, Rear guard"
const back = "Swing knob, Cowl screw, Cowl"

test "the gearbox is reached from the back, with the guards and the blades on" {
  expect job("motor/gearbox").steps == "{back}, Gearbox"
  expect job("motor/gearbox/planet/washer") == Sheet {
    steps: "{back}, 3 × Cover screw, Gear cover, Gearbox gasket, Thrust washer",
    tools: "Pliers, PH2 screwdriver, Scraper, Tweezers",
    buy: "1 Thrust washer, 1 Gearbox gasket",
  }
}

test "the through screws are behind the nose plate, so the motor is lifted out for them" {
  expect job("motor/through-screw").steps == "{head}, 4 × Nose screw, {back}, Motor, Through screw"
}

test "the column and the gear case take the keys that their subassemblies do" {
  expect job("stand/column").tools == "PH2 screwdriver, 5 mm hex key"
  expect job("motor/gearbox/case").tools
    == "Pliers, PH2 screwdriver, Tweezers, Scraper, 3 mm hex key"
}

test "the feet come off the column whole, each with its screw" {
  expect job("stand/column").steps == "4 × Foot, Column and base"
}

test "the gearbox's gasket is scraped off on the way to the sun gear" {
  expect job("motor/gearbox/sun") == Sheet {
    steps: "{back}, 3 × Cover screw, Gear cover, Gearbox gasket, 3 × Planet, Sun gear",
    tools: "Pliers, PH2 screwdriver, Scraper, Tweezers",
    buy: "1 Sun gear, 1 Gearbox gasket",
  }
}
