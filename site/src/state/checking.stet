// Checks a town, for the workshop or for a link.
import ../rules/design { Design }
import ../rules/paper { Move }
import ../rules/plan { count_moves }
import ../rules/search { Headway }
import ./searching { Offline, find_solution }

// A town passes with a plan at par, or is refused with the reason.
pub type Verdict = passed(List<Move?>) | refused(Text)

pub fn verdict_on(design: Design, report: fn(Headway)) -> Verdict {
  flaws = design.flaws()
  if not flaws.is_empty() { return :refused(flaws.map(flaw => flaw.reason).join(" ")) }

  report(Headway {})
  found = await find_solution(design.layout, report) catch Offline(_) {
    return :refused("The check couldn't start. Are you offline?")
  }

  match found {
    none => :refused("No plan of five moves or fewer wins.")
    some(slots) if count_moves(slots) == 0 =>
      :refused("The town needs no fold: the van reaches everyone by driving straight ahead.")
    some(slots) => :passed(slots)
  }
}
