// How lines, moves and plans are written. In a plan such as ". FD u", each word is a beat: a dot is
// an empty one, two letters fold the first line onto the second, and "u" unfolds.
import ./fold { Axis, Fold, Line }
import ./paper { Move }

table letters(axis: Axis) -> Str {
  :x => "ABCDEFGHIJK"
  :y => "PQRSTUVWXYZ"
}

pub fn line_name(axis: Axis, line: Line) -> Text { "{Char(letters(axis)[line])}" }

pub fn describe(move: Move) -> Text {
  match move {
    :fold(made) => "fold {line_name(made.axis, made.from)} onto {line_name(made.axis, made.to)}"
    :unfold => "unfold"
  }
}

pub fn write_plan(slots: [Move?]) -> Text { slots.map(write_slot).join(" ") }

fn write_slot(slot: Move?) -> Text {
  match slot {
    some(:fold(made)) => line_name(made.axis, made.from) + line_name(made.axis, made.to)
    some(:unfold) => "u"
    none => "."
  }
}

// A word that isn't a move is read as an empty beat.
pub fn read_plan(text: Str) -> List<Move?> { text.split(' ').list().map(read_slot) }

fn read_slot(word: Str) -> Move? {
  if word == "u" { return :unfold }
  [from, to] = word.bytes else return none
  axis: Axis = if letters(:x).has(from) { :x } else { :y }
  :fold(try Fold.between(axis, try letters(axis).find(from), try letters(axis).find(to)))
}
