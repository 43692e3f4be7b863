// What the page says about a run that has ended.
import ../rules/beat { Miss }
import ../rules/journey { Journey }
import ../rules/notation { describe }
import ../rules/paper { Move }
import ../rules/plan { count_moves }
import ../rules/score { moves_played, stamp_for }
import ./scene { is_tipped }

pub data Report { headline: Text, detail: Text }

table explain(miss: Miss) -> Str {
  :no_paper       => "There's no paper ahead of the van."
  :no_street(_)   => "The square ahead has no street on it."
  :out_of_line(_) => "The street ahead is in the other lane, so the ends don't meet."
}

pub fn report_on(journey: Journey, slots: [Move?], par: Int) -> Report {
  // A run that would cover the van says so, and only a run that was won is called delivered.
  claim if journey.ending == :stopped(:covered) {
    result.headline == "Stopped in beat {journey.route.size}: the van would be covered."
  }

  claim (result.headline == "All delivered!") == (journey.ending == :delivered)
  claim not result.detail.is_empty()

  beat = journey.beats_driven() + 1
  match journey.ending {
    :delivered => Report { headline: "All delivered!", detail: praise(journey, slots, par) }
    :out_of_fuel => Report {
      headline: "Out of fuel.",
      detail: "Someone is still waiting for a parcel.",
    }
    :stopped(:missed(miss)) => Report {
      headline: "Missed connection in beat {beat}.",
      detail: explain(miss),
    }
    :stopped(:covered) => Report {
      headline: "Stopped in beat {beat}: the van would be covered.",
      detail: explain_cover(last_move(journey, slots), is_tipped(journey)),
    }
    :stopped(:jammed) => Report {
      headline: "The paper jammed in beat {beat}.",
      detail: explain_jam(last_move(journey, slots)),
    }
  }
}

fn last_move(journey: Journey, slots: [Move?]) -> Move {
  slots[journey.beats_driven()] else panic("only a move can jam the paper or cover the van")
}

fn praise(journey: Journey, slots: [Move?], par: Int) -> Text {
  played = moves_played(journey, slots) else panic("only a win is praised")
  unplayed = count_moves(slots) - played
  is_gold = stamp_for(played, par) == :perfect
  verdict = if is_gold { "and nobody could use fewer" } else { "but it can be done in {par}" }
  rest = if unplayed > 0 {
    " {unplayed.with_noun("move wasn't", "moves weren't")} played."
  } else {
    ""
  }

  "You played {played.with_noun("move", "moves")}, {verdict}.{rest}"
}

table explain_cover(move: Move, is_turned_over: Bool) -> Str {
  :unfold  | _     => "Unfolding would turn the van's square face down."
  :fold(_) | true  => "That fold would turn the van's square face down."
  :fold(_) | false => "That fold would come down on top of it."
}

fn explain_jam(move: Move) -> Text {
  if move == :unfold { return "There's no fold left to open." }
  "By then the paper doesn't reach far enough to {describe(move)}."
}
