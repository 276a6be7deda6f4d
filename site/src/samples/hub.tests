import ../rules/machine { Machine }
import ./sheets { Sheet, sheet }

fn job(address: Str) -> Sheet { sheet(Machine(hub()), address) }

const drive_side = "Lockring, Cassette, Right end cap, Freehub"

test "the ratchet ring comes out on the right" {
  expect job("shell/ratchet").steps == "{drive_side}, Freehub seal, Ratchet ring"
  expect job("shell/ratchet").buy == "1 Ratchet ring, 1 Freehub seal"
}

test "the right bearing needs the axle out, but not the disc or the dust seal" {
  right = job("shell/right-bearing")
  expect right.steps
    == "Left end cap, {drive_side}, Axle, Freehub seal, Ratchet ring, Right bearing"
  expect right.buy == "1 Ball bearing, 1 Freehub seal"
}

test "the dust seal and the left bearing come out through the middle of the disc" {
  expect job("dust-seal").steps == "Left end cap, Dust seal"
  expect job("shell/left-bearing").steps
    == "Left end cap, Dust seal, {drive_side}, Freehub seal, Axle, Left bearing"
}

test "the outer sprockets and the freehub's circlip are reached with the freehub on" {
  expect job("cassette/sprocket").steps == "Lockring, Loose sprocket"
  expect job("freehub/circlip").steps == "Lockring, Right end cap, Circlip"
  expect job("freehub/circlip").buy == "1 Circlip"
}

test "the pawls are inside the shell, so the freehub is lifted out for them" {
  expect job("freehub/pawl-set/pawl").steps == "{drive_side}, Freehub seal, Pawl clip, Pawl"
}

test "the left O-ring comes off with its cap, and is then picked out" {
  expect job("left-cap/o-ring") == Sheet {
    steps: "Left end cap, O-ring",
    tools: "17 mm cone wrench, Seal pick",
    buy: "1 O-ring",
  }
}

test "a cap takes the cone wrench on either side" {
  expect job("left-cap/cap").tools == "17 mm cone wrench, Seal pick"
  expect job("right-cap/cap").tools == "Lockring tool, Chain whip, 17 mm cone wrench, Seal pick"
}

test "the cassette has to be held while its lockring is undone" {
  expect job("lockring")
    == Sheet { steps: "Lockring", tools: "Lockring tool, Chain whip", buy: "1 Lockring" }
}
