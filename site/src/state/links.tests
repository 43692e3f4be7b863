import test_tabs { BrowserTab, becomes_true, css, open_tab, wait }
import ../helpers {
  budget, check_town, draw_ford, draw_town, fold, follow, ford, listed, map_of, moves, open_game,
  open_plan, paint_with, rename, run_to_end, share, town_name,
}
import ../rules/link { forged_link }

with test_tabs

const zoe = "<b>Zoë & 100% #1?</b>"

fn ford_link(name: Str = "Ford") -> Text { "/#town={forged_link(name, ford, 3)}" }

test "a link opens the very town that was shared, once, and holds nothing of its maker's play" {
  set_time_limit(120s)
  maker = open_game()
  draw_town(maker, ["##..", "D_..", "...."], 3, back: ["##H."])
  rename(maker, zoe)
  _ = check_town(maker)
  address = share(maker, "Share")

  friend = follow(address)
  expect town_name(friend) == zoe and budget(friend) == "0 of 3 moves · par 1"
  fold(friend, "PR")
  run_to_end(friend)
  again = follow(address)
  expect town_name(again) == zoe and moves(again) == ["1: P → R"]
  expect listed(again) == ["{zoe}: Par 1"] and again.count(css("li .perfect")) == 1
  again.click("Edit {zoe}")
  expect again.value("Name") == zoe and again.texts(css("output")) == ["4", "3", "3"]
  expect map_of(again, "front") == ["##..", "D_..", "...."]
  expect map_of(again, "back") == ["##H.", "....", "...."]

  maker.click("Play")
  fold(maker, "PR")
  run_to_end(maker)
  maker.click("Go to the workshop")
  expect share(maker, "Share {zoe}") == address
}

test "a reload doesn't open the link again" {
  tab = follow(ford_link())
  tab.click("Workshop")
  tab.click("Delete Ford")
  tab.click(css("dialog .danger"))
  tab.reload()
  wait(1s)
  expect town_name(tab) == "Nobridge" and listed(tab) == []
}

test "a link that's pasted into an open page adds a town beside its draft and its namesake" {
  tab = follow(ford_link())
  tab.click("Workshop")
  tab.click("Edit Ford")
  paint_with(tab, "Mill", "back-3-1")
  draw_ford(tab)
  rename(tab, "Ford")
  tab.visit(ford_link())
  expect becomes_true(5s, () => tab.is_visible("Start the engine") and town_name(tab) == "Ford")
  expect listed(tab) == ["Ford: Par 1", "Ford: Draft", "Ford: Par 1"]
}

test "tabs that open links at the same time add each town once" {
  tabs = [ford_link(), ford_link(), ford_link(name: "Weir")].map(address => open_tab(address))
  wait(2s)
  expect tabs.map(town_name) == ["Ford", "Ford", "Weir"]
  expect listed(tabs[0]).sorted() == ["Ford: Par 1", "Weir: Par 1"]
}

// The page gives this reason, has added nothing, and can be played as before.
fn expect_turned_away(tab: BrowserTab, reason: Str) {
  expect tab.has_text(css(".toast"), "The link's town wasn't added. {reason}")
  expect tab.address() == "/" and tab.stored(:local, "folding-town-workshop") is none
  expect town_name(tab) == "Overleaf" and moves(tab) == ["3: H → D"]
  tab.press("c")
  expect moves(tab) == []
}

test "a link that's cut short is damaged" {
  open_plan("Overleaf", ". . HD").close()
  whole = ford_link()
  tab = follow(whole[..each(3, 7, 8, 20, whole.size - 8, whole.size - 1)], browser: "tab")
  expect_turned_away(tab, "The link is damaged")
}

test "a well-formed link to a town that breaks a limit or doesn't pass says why" {
  open_plan("Overleaf", ". . HD").close()
  (name, top, reason) = each(
    ("Hill", "DD.h", "A town can have only one depot."),
    ("Hill", "D~~h......", "A town has 3 to 9 columns."),
    ("Hill", "D~~H", "No plan of five moves or fewer wins."),
    ("Hill", "D__h", "The town needs no fold"),
    ("Hill", "D___", "The town has no customer."),
    ("", "D~~h", "The town has no name."),
    ("A name that goes on too long", "D~~h", "A name has at most 24 characters."),
  )

  tab = follow("/#town={forged_link(name, [top, ".".repeat(top.size)], 3)}", browser: "tab")
  expect_turned_away(tab, reason)
}

test "stopping a link's check adds nothing" {
  maker = open_plan("Overleaf", ". . HD")
  streets = "_________"
  slow = forged_link(
    "Maze",
    ["D________", streets, streets, "________H"],
    10,
    back: List.filled(4, streets),
  )
  maker.close()
  tab = open_tab("/#town={slow}")
  wait(30ms)
  expect tab.has_text(css("dialog"), "Checking Maze") and tab.is_visible(css("progress"))
  if each(true, false) { tab.click("Stop") } else { tab.press("escape") }
  wait(10m)
  expect_turned_away(tab, "The check was stopped.")
}

test "a fragment that isn't a town's is left alone" {
  tab = open_tab("/#desk")
  expect tab.count(css(".toast")) == 0 and tab.address() == "/#desk"
}

test "the notice about a bad link stays until a good one comes" {
  tab = follow("/#town=")
  wait(10m)
  expect tab.has_text(css(".toast"), "The link is damaged")
  tab.visit(ford_link())
  wait(1s)
  expect town_name(tab) == "Ford" and tab.count(css(".toast")) == 0
}
