import ../rules/journey { drive }
import ../rules/notation { read_plan }
import ./scene { scene_at }

test "on the back of a flap, the trail runs from right to left" {
  town = Town(["D....", "h...."], back: ["...__"])
  journey = drive(town, read_plan("FB . ."))
  trail = trail_up_to(town, journey, scene_at(journey, 1.75))
  expect trail.track == "M50.0 75.0L100.0 75.0M500.0 365.0L375.0 365.0"
  expect trail.leaps.map(leap => leap.beat) == [0]
  expect trouble_spot(town, journey) == Point { x: 300.0, y: 365.0 }
}

test "a pleat leaves two creases" {
  journey = drive(Town(["D..h"]), read_plan("DB"))
  expect journey.papers.map(creases) == ["", "M200.0 0.0v100M300.0 0.0v100"]
}

test "a street in the other lane is marked at the van's end, and its square is named" {
  town = Town(["D_H"])
  journey = drive(town, read_plan(". ."))
  expect trouble_spot(town, journey) == Point { x: 200.0, y: 75.0 }
  expect face_met(journey) == Face { home: Cell { x: 2, y: 0 } }
}
