// A whole run, from the depot until every parcel is delivered or something stops the van.
import ./beat { Mishap, play, streets_join }
import ./paper { Face, Move, Paper }
import ./town { Town }

pub type Ending = delivered | out_of_fuel | stopped(Mishap)

// When beat n begins, the paper is `papers[n]` and the van is on `route[n]`. The route ends where
// the van does, but the papers go on to the end of the plan.
pub data Journey { papers: List<Paper>, route: List<Face>, ending: Ending } where route.size > 0

pub fn Journey.beats_driven(self) -> Int { @route.size - 1 }

pub fn Journey.last_face(self) -> Face { @route[@route.size - 1] }

fn fold_in_turn(sheet: Paper, slots: [Move?]) -> List<Paper> {
  claim result.size == slots.size + 1 and result[0] == sheet
  claim every paper in result { paper.squares == sheet.squares }
  claim every n in 0..slots.size { identical(result[n + 1], result[n].after(slots[n])) }

  var papers: List<Paper> = [sheet]
  for n, slot in slots { papers.push(papers[n].after(slot)) }

  papers
}

fn serves_everyone(town: Town, route: [Face]) -> Bool {
  town.customers.all(customer => route.has(customer))
}

pub fn drive(town: Town, slots: [Move?]) -> Journey {
  spec driven = result.beats_driven()
  claim result.papers == fold_in_turn(town.sheet, slots)
  claim result.papers.size == slots.size + 1 and result.papers[0] == town.sheet
  claim every n in 0..slots.size { result.papers[n + 1] == result.papers[n].after(slots[n]) }
  claim every paper in result.papers { paper.squares == town.sheet.squares }
  claim result.route[0] == town.depot and driven <= slots.size

  // The van never jumps a gap, and never drives under the paper.
  claim every n in 1..=driven {
    streets_join(town, result.papers[n], result.route[n - 1], result.route[n])
  }

  // The run never goes on past a jam, or any other mishap.
  claim every n in 0..driven {
    if slots[n] is some(made) { result.papers[n].allows(made) }
  }

  claim every n in 0..driven {
    play(town, result.papers[n], slots[n], result.route[n]) returns _
      and play(town, result.papers[n], slots[n], result.route[n]) == :drove_to(result.route[n + 1])
  }

  // The van drives only while someone is waiting.
  claim every n in 0..driven {
    any customer in town.customers { not result.route[..n + 1].has(customer) }
  }

  claim (result.ending == :delivered)
    == (every customer in town.customers { result.route.has(customer) })
  claim if result.ending == :out_of_fuel { driven == slots.size }
  claim if result.ending is :stopped(mishap) {
    driven < slots.size
      and play(town, result.papers[driven], slots[driven], result.last_face()) returns _
      and play(town, result.papers[driven], slots[driven], result.last_face()) == :stopped(mishap)
  }

  papers = fold_in_turn(town.sheet, slots)
  var route: List<Face> = [town.depot]
  for n, slot in slots {
    invariant route.size == n + 1 and route[0] == town.depot

    if serves_everyone(town, route) { break }
    match play(town, papers[n], slot, route[n]) {
      :drove_to(next) => route.push(next)
      :stopped(mishap) => return Journey { papers, route, ending: :stopped(mishap) }
    }
  }

  Journey {
    papers,
    route,
    ending: if serves_everyone(town, route) { :delivered } else { :out_of_fuel },
  }
}

// The towns have the same paper, depot, customers and streets.
spec fn differ_only_in_scenery(town: Town, other: Town) -> Bool {
  other.sheet == town.sheet
    and other.depot == town.depot
    and other.customers == town.customers
    and every face: Face { other.tile(face).lane == town.tile(face).lane }
}

proof fn scenery_changes_no_beat(town: Town, other: Town, paper: Paper, move: Move?, van: Face) {
  require differ_only_in_scenery(town, other)
  claim if play(town, paper, move, van) returns plain
      and play(other, paper, move, van) returns pretty {
    pretty == plain
  }
}

// The two runs keep together for as long as both go on.
proof fn scenery_changes_no_step(town: Town, other: Town, slots: [Move?], beat: Size) {
  require differ_only_in_scenery(town, other)
  decreases beat
  claim if drive(town, slots) returns plain
      and drive(other, slots) returns pretty
      and beat < min(plain.route.size, pretty.route.size) {
    pretty.route[..beat + 1] == plain.route[..beat + 1]
  }

  if beat > 0
      and drive(town, slots) returns plain
      and drive(other, slots) returns pretty
      and beat < min(plain.route.size, pretty.route.size) {
    scenery_changes_no_step(town, other, slots, beat - 1)
  }
}

// Every plan drives and ends the same way, so painting scenery needs no new check.
pub proof fn scenery_changes_no_run(town: Town, other: Town, slots: [Move?]) {
  require differ_only_in_scenery(town, other)
  claim if drive(town, slots) returns plain and drive(other, slots) returns pretty {
    pretty.route == plain.route and pretty.ending == plain.ending
  }

  if drive(town, slots) returns plain and drive(other, slots) returns pretty {
    spec last = min(plain.beats_driven(), pretty.beats_driven())
    scenery_changes_no_step(town, other, slots, last)
    if last < slots.size {
      scenery_changes_no_beat(town, other, plain.papers[last], slots[last], plain.route[last])
    }
  }
}
