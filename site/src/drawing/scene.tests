import ../rules/fold { Fold }
import ../rules/journey { drive }
import ../rules/levels { levels }
import ../rules/notation { read_plan }
import ../rules/paper { Move, Paper }
import ../rules/town { Town }
import ./detours { detours }

test "the van waits while the paper moves, and an unfold runs backward" {
  journey = drive(Town(["D.._h"]), read_plan("DB u"))
  folding = scene_at(journey, move_share / 4.0)
  expect folding.pose.swing?.closed == 0.25 and folding.advance == 0.0
  driving = scene_at(journey, 0.81)
  expect driving.pose == Pose { paper: journey.papers[1] } and driving.advance.to_fixed(2) == "0.50"
  unfolding = scene_at(journey, 1.0 + move_share / 4.0)
  expect unfolding.pose.swing?.closed.to_fixed(2) == "0.75" and unfolding.van.home.x == 3
}

test "a fold that would cover the van stops a tenth of its swing before it would hide it" {
  journey = drive(Town(["D__h"]), read_plan("EA"))

  // The flap's edge is drawn at 95 when it's 0.7 closed and at 70 when it's 0.75. The van ends
  // at 82.
  expect scene_at(journey, end_time(journey)).pose.swing?.closed.to_fixed(2) == "0.65"
  expect not is_tipped(journey) and is_tipped(drive(Town(["D__h"]), read_plan("AC")))
}

test "any plan's film ends with the van where its journey does" (slots: List<Move?>) {
  journey = drive(levels[8].town, slots)
  last = scene_at(journey, end_time(journey))
  expect last.van == journey.last_face() and last.advance <= braking_distance
}

test "a run that would cover the van ends in midair, with the van still in sight" {
  for journey in detours(levels[each(0..12)]) {
    if journey.ending != :stopped(:covered) { continue }
    (van, pose) = (journey.last_face(), scene_at(journey, end_time(journey)).pose)
    expect is_tipped(journey) == (journey.papers[journey.route.size].upper_face(van.home) != van)
    expect pose.swing is some(swing) and 0.0 < swing.closed < 1.0
    expect pose.panels().any(panel => panel.pieces.any(piece => piece.face == van))

    corner = pose.upright_frame(van.home).top_left
    expect is_tipped(journey)
      or not pose.overhangs(Point { x: corner.x + 50.0, y: corner.y + 64.0 })
  }
}

test "at the start of each beat, and at End, the van is hidden just when the rules say so" {
  set_time_limit(120s)
  for journey in detours(levels[each(0..12)]) {
    for beat, paper in journey.papers {
      scene = scene_at(journey, F64(beat))
      expect scene.is_van_hidden() != paper.shows(scene.van)
    }
  }
}

test "after any three folds, a van on any face is hidden just when the rules say so" (
  first: Fold,
  second: Fold,
  third: Fold,
) {
  paper = Paper { ..levels[3].town.sheet, folds: [first, second, third] }
  for van, _ in levels[3].town.tiles {
    scene = Scene { pose: Pose { paper }, van, driven: 0, advance: 0.0 }
    expect scene.is_van_hidden() != paper.shows(van)
  }
}
