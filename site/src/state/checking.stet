// Checks a town, for the workshop or for a link. The search runs in a worker, which ends as soon as
// the action or the task that's waiting for it is stopped.
import worker
import ../rules/design { Design }
import ../rules/paper { Move }
import ../rules/search { Headway, Search }

// A town passes with a plan at par, or is refused with the reason.
pub type Verdict = passed(List<Move?>) | refused(Text)

pub fn verdict_on(design: Design, report: fn(Headway)) -> Verdict {
  flaws = design.flaws()
  if not flaws.is_empty() { return :refused(flaws.map(flaw => flaw.reason).join(" ")) }

  report(Headway {})
  layout = copy design.layout
  var search = await worker.keep(() => Search(layout.town(), layout.fuel))
    else return :refused("The check couldn't start. Are you offline?")
  loop {
    match await search.run(it => it.step()) {
      :searching(headway) => report(headway)
      :solved(slots) if slots.all(slot => slot is none) => return :refused(
        "The town needs no fold: the van reaches everyone by driving straight ahead."
      )
      :solved(slots) => return :passed(slots)
      :unsolved => return :refused("No plan of five moves or fewer wins.")
    }
  }
}
