// Finds a town's par, by trying every plan under the game's own rules.
import ./beat { play }
import ./fold { Axis, Fold, max_line }
import ./journey { Journey, drive }
import ./paper { Face, Move, Paper }
import ./plan { count_moves }
import ./score { moves_to_win }
import ./town { Town }

// The search gives up on a town that needs more moves than this.
pub const max_par = 5

// A step of the search ends once it has ruled out this many more positions.
const positions_per_step = 100

// All that matters about a run that's under way.
data Position {
  folds: List<Fold>,
  van: Face,
  waiting: List<Face>,
  beats_left: Size,
  moves_left: Size,
}

spec fn are_distinct(faces: [Face]) -> Bool {
  every j in 0..faces.size {
    every i in 0..j { faces[i] != faces[j] }
  }
}

// The search counts who's waiting, so nobody may be listed twice.
fn each_once(faces: [Face]) -> List<Face> {
  claim are_distinct(result)
  claim every face in result { faces.has(face) }

  var kept = List<Face>()
  for face in faces {
    if not kept.has(face) { kept.push(face) }
  }

  kept
}

fn without(waiting: List<Face>, served: Face) -> List<Face> {
  claim result.size >= waiting.size - 1
  claim every face in result { waiting.has(face) }
  claim if are_distinct(waiting) { are_distinct(result) and not result.has(served) }

  var left = copy waiting
  if waiting.find(served) is some(at) { _ = left.remove(at) }
  left
}

fn start_of(town: Town, fuel: Size, moves: Size) -> Position {
  Position {
    folds: town.sheet.folds,
    van: town.depot,
    waiting: without(each_once(town.customers), town.depot),
    beats_left: fuel,
    moves_left: moves,
  }
}

fn Position.paper(self, town: Town) -> Paper {
  Paper { squares: town.sheet.squares, folds: @folds }
}

// A beat with this slot takes the van on from one position to the other.
spec fn leads_to(town: Town, from: Position, slot: Move?, to: Position) -> Bool {
  play(town, from.paper(town), slot, from.van) returns _
    and play(town, from.paper(town), slot, from.van) == :drove_to(to.van)
    and to.folds == from.paper(town).after(slot).folds
    and to.waiting == without(from.waiting, to.van)
    and to.beats_left == from.beats_left - 1
    and to.moves_left == from.moves_left - (if slot is none { 0 } else { 1 })
}

// Where one more beat leads, or none if the run would end there without driving on.
fn Position.after(self, town: Town, slot: Move?) -> Position? {
  claim every next: Position { leads_to(town, self, slot, next) == (result == next) }

  cost = if slot is none { 0 } else { 1 }
  if @beats_left == 0 or @moves_left < cost { return none }
  paper = @paper(town)
  :drove_to(van) = play(town, paper, slot, @van) else return none
  Position {
    folds: paper.after(slot).folds,
    van,
    waiting: without(@waiting, van),
    beats_left: @beats_left - 1,
    moves_left: @moves_left - cost,
  }
}

// Some plan leads from here to the last delivery.
spec fn can_win(town: Town, position: Position) -> Bool {
  decreases position.beats_left

  position.waiting.is_empty() or any slot: Move? {
    any next: Position { leads_to(town, position, slot, next) and can_win(town, next) }
  }
}

// Every slot that wouldn't jam the paper. An empty beat comes last, so a plan's moves come early.
fn Position.choices(self, town: Town) -> List<Move?> {
  claim every slot: Move? {
    if play(town, @paper(town), slot, @van) returns outcome
        and outcome is :drove_to(_)
        and (slot is none or @moves_left > 0) {
      result.has(slot)
    }
  }

  if @moves_left == 0 { return [none] }
  paper = @paper(town)
  folds_on(paper, :x) + folds_on(paper, :y) + [some(Move.unfold), none]
}

fn folds_on(paper: Paper, axis: Axis) -> List<Move?> {
  claim every made: Fold {
    if paper.allows(:fold(made)) returns is_allowed and is_allowed and made.axis == axis {
      result.has(Move.fold(made))
    }
  }

  is_reached = List.filled_by(max_line + 1, line => paper.reaches(axis, line))
  var slots = List<Move?>()
  for from in 0..max_line + 1 {
    invariant every made: Fold {
      if made.axis == axis and made.from < from and is_reached[made.from] and is_reached[made.to] {
        slots.has(Move.fold(made))
      }
    }

    for to in 0..max_line + 1 {
      invariant every made: Fold {
        if made.axis == axis
            and (made.from < from or (made.from == from and made.to < to))
            and is_reached[made.from]
            and is_reached[made.to] {
          slots.has(Move.fold(made))
        }
      }

      if is_reached[from] and is_reached[to] and Fold.between(axis, from, to) is some(made) {
        slots.push(Move.fold(made))
      }
    }
  }

  slots
}

// So the search can give up once more people are waiting than there are beats left.
proof fn a_beat_serves_one_customer(town: Town, position: Position) {
  decreases position.beats_left
  claim if can_win(town, position) { position.waiting.size <= position.beats_left }

  prove every next: Position {
    if next.beats_left < position.beats_left and can_win(town, next) {
      next.waiting.size <= next.beats_left
    }
  } by {
    a_beat_serves_one_customer(town, next)
  }
}

// The slots that win from here, if any do. Many plans lead to the same position, so those that
// can't be won are remembered.
fn find_win(town: Town, position: Position, edit dead_ends: Set<Position>) -> List<Move?>? {
  proved require every lost in dead_ends { not can_win(town, lost) }
  claim every lost in dead_ends { not can_win(town, lost) }
  claim if result is none { not can_win(town, position) }

  if position.waiting.is_empty() { return List.filled(position.beats_left, none) }
  proof a_beat_serves_one_customer(town, position)
  if position.waiting.size > position.beats_left or dead_ends.has(position) { return none }
  slots = position.choices(town)
  for tried, slot in slots {
    invariant every i in 0..tried {
      every next: Position {
        if leads_to(town, position, slots[i], next) { not can_win(town, next) }
      }
    }

    next = position.after(town, slot) else continue
    if find_win(town, next, edit dead_ends) is some(rest) { return [slot] + rest }
  }

  // With no moves left, a position is quicker to play out than to look up.
  if position.moves_left > 0 { dead_ends.add(position) }
  none
}

// Where a plan can be just after its first move, in the order that `find_win` gets there.
fn openings_from(town: Town, position: Position) -> List<Position> {
  var openings = List<Position>()
  for slot in position.choices(town) {
    next = position.after(town, slot) else continue
    if slot is none { openings += openings_from(town, next) } else { openings.push(next) }
  }

  openings
}

// The rest of a winning run is a win from any position that it passes through.
proof fn the_rest_of_a_win(
  town: Town,
  slots: [Move?],
  journey: Journey,
  beat: Size,
  position: Position,
) {
  spec driven = journey.beats_driven()

  require beat <= driven <= slots.size and journey.papers.size == slots.size + 1
  require every n in 0..driven {
    journey.papers[n + 1] == journey.papers[n].after(slots[n])
      and play(town, journey.papers[n], slots[n], journey.route[n]) returns _
      and play(town, journey.papers[n], slots[n], journey.route[n])
        == :drove_to(journey.route[n + 1])
  }

  require every paper in journey.papers { paper.squares == town.sheet.squares }
  require position.paper(town) == journey.papers[beat] and position.van == journey.route[beat]
  require position.beats_left >= driven - beat
  require position.moves_left >= count_moves(slots[beat..driven])
  require are_distinct(position.waiting)
  require every face in position.waiting { journey.route[beat + 1..].has(face) }
  decreases driven - beat

  claim can_win(town, position)

  if beat < driven {
    prove slots[beat..driven] == [slots[beat]] + slots[beat + 1..driven]
    spec next = Position {
      folds: journey.papers[beat + 1].folds,
      van: journey.route[beat + 1],
      waiting: without(position.waiting, journey.route[beat + 1]),
      beats_left: position.beats_left - 1,
      moves_left: position.moves_left - (if slots[beat] is none { 0 } else { 1 }),
    }

    prove leads_to(town, position, slots[beat], next)
    prove every face in next.waiting { journey.route[beat + 2..].has(face) }
    the_rest_of_a_win(town, slots, journey, beat + 1, next)
  }
}

// Every plan that wins within the fuel plays at least this many moves. This counts them for itself,
// so that the claims which use it check `moves_to_win`.
pub spec fn needs(town: Town, fuel: Int, moves: Int) -> Bool {
  every slots: List<Move?> {
    if drive(town, slots) returns journey and slots.size <= fuel and journey.ending == :delivered {
      slots[..journey.beats_driven()].count(slot => slot is not none) >= moves
    }
  }
}

// What the search rules out from the start, no run of the game can do.
proof fn no_win_is_missed(town: Town, start: Position) {
  require not can_win(town, start) and are_distinct(start.waiting)
  require start.folds == town.sheet.folds and start.van == town.depot
  require every face in start.waiting { town.customers.has(face) and face != town.depot }
  claim needs(town, start.beats_left, start.moves_left + 1)

  prove every slots: List<Move?> {
    if drive(town, slots) returns journey
        and slots.size <= start.beats_left
        and journey.ending == :delivered {
      count_moves(slots[..journey.beats_driven()]) > start.moves_left
    }
  } by {
    if drive(town, slots) returns journey
        and slots.size <= start.beats_left
        and journey.ending == :delivered
        and count_moves(slots[..journey.beats_driven()]) <= start.moves_left {
      the_rest_of_a_win(town, slots, journey, 0, start)
    }
  }
}

// The search is among the plans with this many moves, and has done this share of them, from 0 to 1.
pub data Headway { moves: Int = 0, share: F64 = 0.0 }

// A solution has a slot for each beat of fuel.
pub type Finding = searching(Headway) | solved(List<Move?>) | unsolved

// Each round allows one more move. It goes through its openings first, a few at a time, so that it
// can say how far it has got. That only fills in `dead_ends`: the answer comes from the start.
pub type Search {
  town: Town,
  fuel: Size,
  moves: Size = 0,
  openings: List<Position> = [],
  tried: Size = 0,
  dead_ends: Set<Position> = Set(),
}
  claim @moves <= max_par and needs(@town, @fuel, @moves)
  claim every lost in @dead_ends { not can_win(@town, lost) }

pub fn Search.new(town: Town, fuel: Size) -> Search {
  claim identical(result.town, town) and result.fuel == fuel

  Search { town, fuel }
}

// Call this until it's no longer `:searching`.
pub fn Search.step(edit self) -> Finding {
  claim identical(@town, old @town) and @fuel == old @fuel

  // The solution wins, and no plan wins with fewer moves.
  claim if result is :solved(slots) {
    par = count_moves(slots)
    slots.size == @fuel
      and par <= max_par
      and moves_to_win(@town, slots) == par
      and needs(@town, @fuel, par)
  }

  claim if result == :unsolved { needs(@town, @fuel, max_par + 1) }
  claim if result is :searching(headway) { needs(@town, @fuel, headway.moves) }

  enough = @dead_ends.size + positions_per_step
  while @tried < @openings.size {
    if @dead_ends.size >= enough {
      return :searching(Headway { moves: @moves, share: F64(@tried) / F64(@openings.size) })
    }

    if find_win(@town, @openings[@tried], edit @dead_ends) is not none { break }
    @tried += 1
  }

  start = start_of(@town, @fuel, @moves)
  if find_win(@town, start, edit @dead_ends) is some(slots) {
    is_true =
      slots.size == @fuel and count_moves(slots) == @moves and moves_to_win(@town, slots) == @moves
    if not is_true { panic("the search goes by the game's rules") }
    return :solved(slots)
  }

  proof no_win_is_missed(@town, start)
  if @moves == max_par { return :unsolved }
  @moves += 1
  @openings = openings_from(@town, start_of(@town, @fuel, @moves))
  @tried = 0
  :searching(Headway { moves: @moves })
}

// Like `step`, but asks only whether the town has the same par as `known`, which is the solution of
// another sheet. So it can end sooner, and it gives `:unsolved` for any other par.
pub fn Search.step_to_confirm(edit self, known: List<Move?>) -> Finding {
  require known.size == @fuel and count_moves(known) <= max_par

  spec par = count_moves(known)
  claim identical(@town, old @town) and @fuel == old @fuel
  claim if result is :solved(slots) {
    slots.size == @fuel
      and count_moves(slots) == par
      and moves_to_win(@town, slots) == par
      and needs(@town, @fuel, par)
  }

  // It never gives up on a par that's true.
  claim if result == :unsolved { needs(@town, @fuel, par + 1) or not needs(@town, @fuel, par) }

  moves = count_moves(known)
  match @step() {
    :searching(headway) if headway.moves > moves => :unsolved
    :searching(headway) => {
      still_wins = headway.moves == moves and moves_to_win(@town, known) == moves
      if still_wins { :solved(known) } else { :searching(headway) }
    }
    :solved(slots) if count_moves(slots) == moves => :solved(slots)
    else => :unsolved
  }
}

// Waits for the answer, which is quick only if `known` has one move.
pub fn confirm(town: Town, known: List<Move?>) -> List<Move?>? {
  spec par = count_moves(known)
  claim if result is some(slots) {
    slots.size == known.size
      and count_moves(slots) == par
      and moves_to_win(town, slots) == par
      and needs(town, known.size, par)
  } else {
    needs(town, known.size, par + 1) or not needs(town, known.size, par)
  }

  var search = Search(town, known.size)
  loop {
    match search.step_to_confirm(known) {
      :searching(_) => {}
      :solved(slots) => return slots
      :unsolved => return none
    }
  }
}
