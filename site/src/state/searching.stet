// Runs a search for par in a worker, which ends as soon as the action or the task that's waiting
// for it is stopped.
import worker
import ../rules/layout { Layout }
import ../rules/paper { Move }
import ../rules/search { Headway, Search }

// The worker's script couldn't be loaded.
pub data Offline {}

// Returns a solution at par, or none if there's no such plan. Given `known`, the solution of
// another sheet, it asks only whether this one has the same par.
pub fn find_solution(
  layout: Layout,
  report: fn(Headway),
  known: List<Move?>? = none,
) -> List<Move?>? {
  var search = await worker.keep(() => Search(layout.town(), layout.fuel)) else fail Offline {}
  loop {
    finding = await search.run(it => if known is some(slots) {
      it.step_to_confirm(slots)
    } else {
      it.step()
    })

    match finding {
      :searching(headway) => report(headway)
      :solved(slots) => return slots
      :unsolved => return none
    }
  }
}
