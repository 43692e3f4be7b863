// One beat of a run. The paper moves first, and then the van drives one square to the right.
import ./fold { Cell }
import ./paper { Face, Move, Paper, is_on_surface }
import ./town { Lane, Town }

// Why there's no street ahead. Two of the cases hold the face that the van met.
pub type Miss = no_paper | no_street(Face) | out_of_line(Face)

// A jam is a move that the paper doesn't allow, as when an earlier fold was taken out of the plan.
pub type Mishap = jammed | covered | missed(Miss)

pub type Outcome = drove_to(Face) | stopped(Mishap)

// The half of the cell that this face's street runs through, as the paper lies now.
pub fn lane_on_mat(town: Town, paper: Paper, face: Face) -> Lane? {
  lane = try town.tile(face).lane
  if (lane == :low) != paper.place(face.home).is_mirrored_y { :low } else { :high }
}

// A point of the mat, in quarters of a square, that is `across` quarters along a face's street.
spec fn street_point(paper: Paper, face: Face, lane: Lane, across: Int) -> (Int, Int) {
  place = paper.place(face.home)
  down = if lane == :high { 1 } else { 3 }
  (
    4 * place.spot.x + across,
    4 * place.spot.y + (if place.is_mirrored_y { 4 - down } else { down }),
  )
}

// Both streets are on the visible surface, and the first ends at the very point where the second
// begins.
pub spec fn streets_join(town: Town, paper: Paper, from: Face, to: Face) -> Bool {
  from_lane = town.tile(from).lane else return false
  to_lane = town.tile(to).lane else return false
  is_on_surface(paper, from)
    and is_on_surface(paper, to)
    and street_point(paper, from, from_lane, 4) == street_point(paper, to, to_lane, 0)
}

// This square lies on the cell just to the right of the van's.
spec fn is_ahead(paper: Paper, van: Face, home: Cell) -> Bool {
  (here, there) = (paper.place(van.home).spot, paper.place(home).spot)
  there.x == here.x + 1 and there.y == here.y
}

// The miss is what a player sees ahead of the van, and any face that it names is the one on top
// there.
spec fn is_seen_ahead(town: Town, paper: Paper, van: Face, miss: Miss) -> Bool {
  match miss {
    :no_paper => every home in paper.squares { not is_ahead(paper, van, home) }
    :no_street(met) =>
      is_ahead(paper, van, met.home) and is_on_surface(paper, met) and town.tile(met).lane is none
    :out_of_line(met) => is_ahead(paper, van, met.home)
      and is_on_surface(paper, met)
      and town.tile(met).lane is not none
      and not streets_join(town, paper, van, met)
  }
}

pub fn play(town: Town, before: Paper, move: Move?, van: Face) -> Outcome {
  spec is_jam = move is some(made) and not before.allows(made)
  claim (result is :stopped(:jammed)) == is_jam
  claim (result is :stopped(:covered))
    == (not is_jam and not is_on_surface(before.after(move), van))
  claim if result is :drove_to(next) { streets_join(town, before.after(move), van, next) }

  // A player is never told that they missed a connection which they made.
  claim if result is :stopped(:missed(_)) {
    every face: Face { not streets_join(town, before.after(move), van, face) }
  }

  // The message and the flat copy's outline go by which miss it was.
  claim if result is :stopped(:missed(miss)) { is_seen_ahead(town, before.after(move), van, miss) }

  if move is some(made) and not before.allows(made) { return :stopped(:jammed) }
  paper = before.after(move)
  if not paper.shows(van) { return :stopped(:covered) }

  spot = paper.place(van.home).spot
  ahead = paper.surface_at(Cell { ..spot, x: spot.x + 1 }) else return :stopped(:missed(:no_paper))
  lane = lane_on_mat(town, paper, ahead) else return :stopped(:missed(:no_street(ahead)))
  if lane != lane_on_mat(town, paper, van) { return :stopped(:missed(:out_of_line(ahead))) }
  :drove_to(ahead)
}

// No beat takes the van to the other half of its cell, so its picture can stay in the depot's lane.
pub proof fn the_van_keeps_its_lane(town: Town, before: Paper, move: Move?, van: Face, next: Face) {
  require is_on_surface(before, van) and streets_join(town, before.after(move), van, next)
  claim lane_on_mat(town, before.after(move), next) == lane_on_mat(town, before, van)
}
