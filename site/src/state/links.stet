// Links to towns. The town goes in the address's fragment, which is never sent to a server.
import browser
import router
import widgets/toasts
import ../rules/design { Design, long_name_reason }
import ../rules/link { BadLink, read_link, write_link }
import ../rules/search { Headway }
import ./checking { verdict_on }
import ./my_towns
import ./switching

const prefix = "town="

var origin = window.origin

pub fn link_to(design: Design) -> Text { "{@origin}/#{prefix}{write_link(design)}" }

// The name of a town that a link has brought, and how far its check has got.
pub data Arrival { name: Text, headway: Headway }

pub var arrival: Arrival? = none

task follow_link {
  restart on router.fragment()

  @arrival = none
  fragment = router.fragment()

  // A link may have been cut off even before the end of its prefix.
  if fragment.is_empty() or not (fragment.starts_with(prefix) or prefix.starts_with(fragment)) {
    return
  }

  turn_away.stop()
  await receive(fragment.strip_prefix(prefix) else "")
  forget_link()
}

pub fn stop_checking() {
  turn_away("The check was stopped.")
  forget_link()
}

// This ends the task, and keeps a reload from opening the link again.
fn forget_link() { router.replace(router.with_current_query("/")) }

// The notice stays until it's closed or another link comes, since its tab may be in the background.
action turn_away(reason: Text) {
  restart if running

  _ = await toasts.show_with_button(
    "The link's town wasn't added. {reason}",
    "OK",
    kind: :error,
    duration: 0s,
  )
}

fn explain(problem: BadLink) -> Str {
  match problem {
    :damaged => "The link is damaged or cut short."
    :long_name => long_name_reason
    :refused(refusal) => refusal.reason
  }
}

fn receive(text: Str) {
  design = read_link(text) catch problem { return turn_away(explain(problem)) }
  if my_towns.shelf.find_passed(design) is some(id) { return switching.open_own_town(id) }

  match await verdict_on(design, headway => @arrival = Arrival { name: design.name, headway }) {
    :passed(solution) => switching.open_own_town(my_towns.receive(design, solution))
    :refused(reason) => turn_away(reason)
  }
}
