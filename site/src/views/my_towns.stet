// The workshop's first screen, which lists the player's towns and starts new ones.
import icons { Icon }
import widgets/dialog
import widgets/menus
import ../rules/design { Design }
import ../rules/layout { Layout, blank_sheet }
import ../rules/levels { Level, levels }
import ../rules/own_town { OwnTown }
import ../state/editor
import ../state/my_towns
import ../state/switching
import ./flat_sheet { FlatSide }
import ./sharing { ShareButton }
import ./stamps { OwnStamp }

fn start(design: Design) { editor.open(my_towns.add(design)) }

fn design_of(level: Level) -> Design {
  Design { name: level.name, layout: Layout.copy_of(level.town, level.solution.size) }
}

pub view MyTowns() {
  <main class="mat">
    <header>
      <hgroup>
        <h2 id="my-towns" tabindex="-1" autofocus>"My towns"</h2>
        <p>"Draw a town, have it checked, and then play it or send it to a friend."</p>
      </hgroup>
      <div class="starters">
        <button class="primary" on.click={start(Design { name: "New town", layout: blank_sheet })}>
          <Icon name={icons.plus}/>"Blank sheet"
        </button>
        <menus.Menu>
          view label() { <Icon name={icons.files}/>"Copy a town" }
          for level in levels key level.name {
            <menus.MenuItem on.click={start(design_of(level))}>{level.name}</menus.MenuItem>
          }
        </menus.Menu>
        <button on.click={switching.come_back()}>"Back to town"</button>
      </div>
    </header>
    if my_towns.shelf.towns.is_empty() {
      <p class="none-yet">
        <Icon name={icons.pencil_ruler}/>
        "You have no towns yet. Start from a blank sheet, or from a copy of one of the twelve."
      </p>
    } else {
      <ul aria-label="My towns">
        for id in my_towns.shelf.towns.keys().reversed() key id {
          town = my_towns.shelf.towns.get(id) else continue
          <Card id={id} town={town}/>
        }
      </ul>
    }
  </main>
}

action ask_to_delete(id: Text, name: Text) {
  skip if running

  detail = "Its drawing, its plan and its stamp will be gone for good."
  if await dialog.confirm(
    "Delete “{name}”?",
    detail: detail,
    accept: "Delete",
    is_destructive: true,
  ) {
    my_towns.remove(id)
    Window.focus("my-towns")
  }
}

view Card(id: Text, town: OwnTown) {
  live layout = town.design.layout
  live standing = town.standing()
  live name = if town.design.name.is_blank() { "Unnamed town" } else { town.design.name }

  <li class="paper">
    <svg
      class="miniature"
      viewBox="-6 -6 {@layout.columns * 100 + 12} {@layout.rows * 100 + 12}"
      aria-hidden="true"
    >
      <FlatSide town={@layout.town()} side={:front}/>
    </svg>
    <div class="words">
      <h3>{@name}</h3>
      <p class="standing">
        match @standing {
          :passed(par) => "Par {par}"
          :in_doubt(par) => "Checking par {par}…"
          :draft(_) => "Draft"
        }
      </p>
      <p class="size">"{@layout.columns} by {@layout.rows} · {@layout.fuel} beats"</p>
    </div>
    if town.stamp() != :unsolved { <OwnStamp stamp={town.stamp()}/> }
    <div class="actions">
      if @standing is :passed(_) {
        <button class="primary" aria-label="Play {@name}" on.click={switching.open_own_town(id)}>
          <Icon name={icons.key_round}/>"Play"
        </button>
        <ShareButton design={town.design} aria-label="Share {@name}"/>
      }
      <button aria-label="Edit {@name}" on.click={editor.open(id)}>
        <Icon name={icons.pencil}/>"Edit"
      </button>
      <button
        class="ghost icon end"
        aria-label="Copy {@name}"
        data-tip="Copy"
        on.click={start(town.design)}
      >
        <Icon name={icons.files}/>
      </button>
      <button
        class="ghost icon"
        aria-label="Delete {@name}"
        data-tip="Delete"
        on.click={ask_to_delete(id, @name)}
      >
        <Icon name={icons.trash_2}/>
      </button>
    </div>
  </li>
}
