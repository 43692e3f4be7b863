import ../rules/journey { drive }
import ../rules/notation { read_plan }
import ../rules/town { Town }

fn told(street: Str, plan: Str) -> Text {
  report = report_on(drive(Town([street]), read_plan(plan)), read_plan(plan), 1)
  "{report.headline} {report.detail}"
}

expect told("D..h", "DB") == "All delivered! You played 1 move, and nobody could use fewer."
expect told("D.._h", "DB u") == "All delivered! You played 2 moves, but it can be done in 1."
expect told("D..h", "DB u").ends_with("1 move, and nobody could use fewer. 1 move wasn't played.")

expect told("D.._h", "DB u DB u")
  .ends_with("2 moves, but it can be done in 1. 2 moves weren't played.")

expect told("D_h", ".") == "Out of fuel. Someone is still waiting for a parcel."
expect told("D_ h", ". .") == "Missed connection in beat 2. There's no paper ahead of the van."
expect told("DH", ".").ends_with("in the other lane, so the ends don't meet.")
expect told("D_h", "CA").ends_with("would be covered. That fold would come down on top of it.")
expect told("D_h", "AC").ends_with("That fold would turn the van's square face down.")
expect told("D_h", "u") == "The paper jammed in beat 1. There's no fold left to open."
expect told("D.._h", "DB FD").ends_with("doesn't reach far enough to fold F onto D.")
