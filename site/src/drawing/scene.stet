// A journey as a film. Time is counted in beats, so 2.5 is halfway through the third.
import ../rules/journey { Journey }
import ../rules/paper { Face }
import ./pose { Point, Pose, Swing }

// How much of a beat its move takes. The van drives for the rest.
pub const move_share = 0.62

// How far the van rolls, in squares, before its bumper is at the end of the street.
const braking_distance = 0.17

// The corners of the van's picture within its square.
const van_corners = [(19.0, 44.0), (82.0, 44.0), (19.0, 84.0), (82.0, 84.0)]

// The van has `driven` whole squares, and is `advance` of the way from its face to the next.
pub data Scene { pose: Pose, van: Face, driven: Int, advance: F64 }

// Whether a van that stands on its square is face down, or has paper painted over some of it. This
// goes by the drawing, since the paper may be in midair.
pub fn Scene.is_van_hidden(self) -> Bool {
  pieces = @pose.panels().flat_map(panel => panel.pieces)
  own = pieces.find_where(piece => piece.face == @van) else return true
  frame = @pose.upright_frame(@van.home)
  corners = van_corners.map(((x, y)) => frame.point(x, y))
  pieces[own + 1..].any(piece => corners.any(corner => piece.frame.contains(corner)))
}

pub fn beat_at(journey: Journey, time: F64) -> Int {
  time.floor().to_int_clamped(0, journey.papers.size - 1)
}

// The part of this beat for which the paper is moving.
fn moving_time(journey: Journey, beat: Int) -> F64 {
  is_still =
    journey.papers.get(beat + 1) is not some(next) or next.folds == journey.papers[beat].folds
  if is_still { 0.0 } else { move_share }
}

// The van keeps one speed, so a beat with a move in it lasts longer.
pub fn beats_per_second(journey: Journey, time: F64) -> F64 {
  1.8 * (1.0 - moving_time(journey, beat_at(journey, time)))
}

// The paper when this much of the beat's move is done. An unfold is its fold, played backward.
fn pose_during(journey: Journey, beat: Int, done: F64) -> Pose {
  (before, after) = (journey.papers[beat], journey.papers[beat + 1])
  if after.folds.get(before.folds.size) is some(fold) {
    Pose { paper: before, swing: Swing { fold, closed: done } }
  } else {
    Pose { paper: after, swing: Swing { fold: before.folds[after.folds.size], closed: 1.0 - done } }
  }
}

pub fn scene_at(journey: Journey, time: F64) -> Scene {
  beat = beat_at(journey, time)
  (elapsed, moving) = (time - F64(beat), moving_time(journey, beat))
  pose = if elapsed == 0.0 or moving == 0.0 {
    Pose { paper: journey.papers[beat] }
  } else if elapsed < moving {
    pose_during(journey, beat, elapsed / moving)
  } else {
    Pose { paper: journey.papers[beat + 1] }
  }

  driven = min(beat, journey.beats_driven())
  advance = ((elapsed - moving) / (1.0 - moving)).clamp(0.0, reach(journey, beat))
  Scene { pose, van: journey.route[driven], driven, advance }
}

// How far the van gets in this beat, in squares.
fn reach(journey: Journey, beat: Int) -> F64 {
  if beat < journey.beats_driven() { return 1.0 }
  is_miss = beat == journey.beats_driven() and journey.ending is :stopped(:missed(_))
  if is_miss { braking_distance } else { 0.0 }
}

// Whether the run ended because the van's own square was about to be turned over.
pub fn is_tipped(journey: Journey) -> Bool {
  if journey.ending != :stopped(:covered) { return false }
  pose = pose_during(journey, journey.beats_driven(), 0.0)
  pose.part(pose.paper.place(journey.last_face().home).spot) == :turned
}

// How much of a move that would cover the van is shown. It stops in midair, a little short of
// hiding the van.
fn shown_before_cover(journey: Journey) -> F64 {
  if is_tipped(journey) { return 0.25 }
  var done = 0.2
  while done < 0.8 and not hides_van(journey, done + 0.1) { done += 0.05 }
  done
}

fn hides_van(journey: Journey, done: F64) -> Bool {
  pose = pose_during(journey, journey.beats_driven(), done)
  origin = pose.upright_frame(journey.last_face().home).top_left
  van_corners.any(((x, y)) => pose.overhangs(Point { x: origin.x + x, y: origin.y + y }))
}

pub fn end_time(journey: Journey) -> F64 {
  moving = moving_time(journey, journey.beats_driven())
  F64(journey.beats_driven()) + match journey.ending {
    :delivered | :out_of_fuel | :stopped(:jammed) => 0.0
    :stopped(:covered) => moving * shown_before_cover(journey)
    :stopped(:missed(_)) => moving + braking_distance * (1.0 - moving)
  }
}
