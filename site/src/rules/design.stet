// All that a maker chooses about a town, and what Check refuses without looking for a plan.
import json { Json }
import ./layout { Layout }

pub type Name = Text where it.char_count() <= 24
pub const long_name_reason = "A name has at most 24 characters."

pub data Design { name: Name, layout: Layout }
pub Design is Json

pub table Flaw | reason: Str {
  blank_name   | "The town has no name."
  no_customer  | "The town has no customer."
  in_pieces    | "The paper is in more than one piece. Squares that touch only at a corner aren't joined."
}

pub fn Design.flaws(self) -> List<Flaw> {
  Flaw.all.filter(flaw => match flaw {
    :blank_name => @name.is_blank()
    :no_customer => @layout.town().customers.is_empty()
    :in_pieces => not @layout.is_one_piece()
  })
}
