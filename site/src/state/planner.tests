import test_tabs { BrowserTab, open_blank_tab }
import ../helpers { moves, open_game, open_town, slot }

with test_tabs

type Which = first | second
type EarlyBeat = Int where 1 <= it <= 3
type Step = delay(EarlyBeat) | remove(EarlyBeat) | undo | switch_town
type Steps = List<(Which, Step)> where it.size <= 12

// What a tab should know: which of two towns it has open, and the plans that Undo leads back to.
data TabModel { town: Int = 0, earlier: List<List<Text>> = [] }

fn take_step(tab: BrowserTab, step: Step, edit model: TabModel, edit labels: List<Text>) {
  before = copy labels
  match step {
    :delay(beat) => {
      tab.press_in(slot(beat), "enter")
      tab.press("shift+right")
      if labels[beat - 1] != "" { labels.swap(beat - 1, beat) }
    }
    :remove(beat) => {
      tab.press_in(slot(beat), "enter")
      tab.press("backspace")
      labels[beat - 1] = ""
    }
    :undo => {
      tab.press("ctrl+z")
      if model.earlier.pop() is some(restored) { labels = restored }
    }
    :switch_town => {
      model = TabModel { town: 1 - model.town }
      open_town(tab, model.town + 1)
    }
  }

  if step != :undo and labels != before { model.earlier.push(before) }
}

fn numbered(labels: [Text]) -> List<Text> {
  List.filled_by(labels.size, i => "{i + 1}: {labels[i]}").filter(line => not line.ends_with(" "))
}

test "tabs share one plan for each town, and Undo takes back only a tab's own edits" (
  steps: Steps,
) {
  set_time_limit(120s)
  saved = `{"plans": {"Nobridge": "FD TR u", "Twin Fords": "EC u GE"}}`
  open_blank_tab().store(:local, "folding-town", saved)
  var plans: List<List<Text>> = [["F → D", "T → R", "Unfold", ""], ["E → C", "Unfold", "G → E", ""]]
  tabs = [open_game(), open_game()]
  var models = [TabModel {}, TabModel {}]

  for (which, step) in steps {
    (own, other) = (Int(which), 1 - Int(which))
    town = models[own].town
    before = copy plans[town]
    take_step(tabs[own], step, edit models[own], edit plans[town])
    if plans[town] != before and models[other].town == town { models[other].earlier.clear() }

    for i, tab in tabs {
      expect moves(tab) == numbered(plans[models[i].town])
      expect tab.is_disabled("Undo") == models[i].earlier.is_empty()
    }
  }
}
