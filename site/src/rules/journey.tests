import ./fold { Cell, Fold }

const pleat = Move.fold(Fold { axis: :x, from: 3, to: 1 })

fn columns(journey: Journey) -> List<Int> { journey.route.map(face => face.home.x) }

test "the van rides the paper when it's unfolded, and stops at the last customer" {
  journey = drive(Town(["D..h_h_"]), [some(pleat), some(:unfold), none, none])
  expect columns(journey) == [0, 3, 4, 5]
  expect journey.ending == :delivered
}

test "a run ends at its first missed connection, even if the fold comes a beat later" {
  journey = drive(Town(["D..h"]), [none, some(pleat)])
  expect columns(journey) == [0]
  expect journey.ending == :stopped(:missed(:no_street(Face { home: Cell { x: 1, y: 0 } })))
}

test "a customer who's folded away gets no parcel" {
  journey = drive(Town(["Dh_h"]), [some(pleat), none])
  expect columns(journey) == [0, 3]
  expect journey.ending == :stopped(:missed(:no_paper))
}

test "a fold onto the van ends the run before it drives" {
  journey = drive(Town(["D__h"]), [none, some(pleat), none])
  expect columns(journey) == [0, 1]
  expect journey.ending == :stopped(:covered)
}

test "the last drop of fuel can make the last delivery" {
  expect drive(Town(["D_h"]), [none, none]).ending == :delivered
  expect drive(Town(["D_h"]), [none]).ending == :out_of_fuel
  expect drive(Town(["D_h"]), []).ending == :out_of_fuel
}

test "a jam ends the run, though the street goes on" {
  journey = drive(Town(["D__h"]), [none, some(:unfold), none])
  expect columns(journey) == [0, 1]
  expect journey.ending == :stopped(:jammed)
}

test "a move after the last delivery can't spoil the run" {
  expect drive(Town(["Dh__"]), [none, some(each(pleat, Move.unfold))]).ending == :delivered
}
