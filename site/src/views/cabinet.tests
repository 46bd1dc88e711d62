import test_tabs { BrowserTab, css, wait }
import ../game { dull, full_game, game_with }
import ../testing/canvases { hue_at, plotted }
import ../testing/opening { open_game, open_page }
import ../testing/presses { raise_brood, start_over, undo_too_late }
import ../testing/readings { cabinet }

with test_tabs

test "each beetle is listed with its record, and is drawn in the colors that its card names" {
  set_time_limit(120s)
  tab = open_page()
  expect cabinet(tab) == ["Beryl", "Lapis", "Amber", "Opal"]
  expect tab.texts(css(".cabinet .record"))[..2] == ["10×172 · 7×208", "9×157 · 5×150"]
  expect tab.texts(css("[aria-label=Beryl] .seen-as")) == ["green", "orange"]
  expect tab.texts(css("[aria-label=Beryl] .met")) == ["green"]
  expect hue_at(tab, ".cabinet [aria-label='Beryl at the window']", 0.52, 0.5) == :green
  expect hue_at(tab, ".cabinet [aria-label='Beryl by candle']", 0.52, 0.5) == :orange
  expect hue_at(tab, ".cabinet [aria-label='Lapis at the window']", 0.52, 0.5) == :blue
}

test "each spectrum peaks at three times the thickness of its own beetle's layers" {
  set_time_limit(120s)
  tab = open_page()
  expect plotted(tab, "[aria-label=Beryl] .plot", 516.0, 0.3) == :green
  expect plotted(tab, "[aria-label=Beryl] .plot", 624.0, 0.2) == :red
  expect plotted(tab, "[aria-label=Beryl] .plot", 468.0, 0.4) == none
  expect plotted(tab, "[aria-label=Lapis] .plot", 468.0, 0.4) == :blue
  expect plotted(tab, "[aria-label=Lapis] .plot", 624.0, 0.2) == none
}

test "a double click releases one beetle, which leaves its pair, and Undo brings it back" {
  set_time_limit(120s)
  tab = open_page()
  tab.resize(1280, 1400)  // Nothing scrolls, so the second click lands on the next Release.
  tab.click("Pair Beryl")
  tab.click("Pair Opal")
  tab.double_click("Release Beryl")
  expect cabinet(tab) == ["Lapis", "Amber", "Opal"]
  expect tab.is_visible("3 of 24 places") and tab.is_disabled("Lay eggs")
  expect tab.texts(css(".bench h2")) == ["Lapis"]
  tab.click("Undo")
  expect cabinet(tab) == ["Lapis", "Amber", "Opal", "Beryl"]
}

test "a player who has released everything can begin again from the wild" {
  set_time_limit(120s)
  tab = open_game(game_with(cabinet: []))
  expect tab.is_visible("The bench is bare. Catch a wild beetle to look at.")
  tab.click("Catch a wild one")
  tab.click("Catch a wild one")
  raise_brood(tab, "Beryl", "Lapis")
  expect tab.count(css(".nursery .jewel")) == 6
}

test "a full cabinet says what to do" {
  set_time_limit(120s)
  tab = open_game(game_with(cabinet: List.filled(24, dull)))
  tab.click("Catch a wild one")
  expect tab.is_visible("There isn't room in the cabinet. Release a beetle first.")
  expect tab.is_visible("24 of 24 places")
}

test "an Undo that finds the cabinet full can be tried again, once there's room" {
  set_time_limit(120s)
  tab = open_game(full_game())
  undo_too_late(tab, "Beryl")
  wait(1s)  // A quicker press could be dropped as a double one.
  tab.click("Bring back Beryl")
  tab.hover("Catch a wild one")  // A toast's time stands still under the pointer.
  wait(15s)
  tab.click("Release Lapis")
  expect not cabinet(tab).has("Beryl")
  tab.click("Bring back Beryl")
  expect cabinet(tab)[22..] == ["Rutile", "Beryl"]
}

test "a beetle that's waiting for room can't join a new game, whichever tab begins it" {
  set_time_limit(120s)
  tab = open_game(full_game())
  undo_too_late(tab, "Beryl")
  expect tab.is_visible("Bring back Beryl")
  eraser = if each(false, true) { open_page() } else { tab }
  start_over(eraser)
  expect not tab.is_visible("Bring back Beryl")
}

// A toast stays at the foot of the window, so a control that's still under one at the end of the
// page, or of a dialog, is out of reach. A click would make do with any sliver of it.
fn expect_in_reach(tab: BrowserTab, place: Str, controls: Str) {
  tab.scroll_by(css(place), 0.0, 100_000.0)
  if tab.count(css(".toast")) == 0 { return }
  for toast in tab.bounding_boxes(css(".toast")) {
    for control in tab.bounding_boxes(css("{place} {controls}")) {
      expect not control.overlaps(toast) and control.height < toast.y
    }
  }
}

test "a beetle that's waiting can be swapped for the one that took its place" {
  set_time_limit(120s)
  (width, height) = each((1280, 900), (390, 750), (360, 640))
  tab = open_game(full_game())
  tab.resize(width, height)
  undo_too_late(tab, "Beryl")
  expect tab.is_focused("Bring back Beryl")
  expect_in_reach(tab, "main", "[aria-label^=Release]")
  for name in cabinet(tab) { tab.hover("Release {name}") }
  tab.click("Release Rutile")
  expect 0.0 <= tab.bounding_box("Bring back Beryl").y < F64(height)
  tab.click("Bring back Beryl")
  expect tab.is_visible("24 of 24 places") and not tab.is_visible("Release Rutile")
  expect tab.texts(css("[aria-label=Beryl] .record")) == ["10×172 · 7×208"]
}

test "the notice says that closing it lets the beetle go, and it does" {
  set_time_limit(120s)
  tab = open_game(full_game())
  undo_too_late(tab, "Beryl")
  expect tab.has_text(css("body"), "Closing this notice lets Beryl go for good.")
  tab.click("Dismiss")
  expect not tab.is_visible("Bring back Beryl") and not tab.is_visible("Release Beryl")
}

test "however many beetles wait, and whatever else has been said, every control is in reach" {
  set_time_limit(120s)
  (width, height) = each((1280, 900), (320, 568), (640, 320))
  tab = open_game(full_game())
  for name in ["Beryl", "Lapis", "Amber", "Opal"] { undo_too_late(tab, name) }
  tab.resize(width, height)
  tab.click("Release Jasper")
  tab.click("Bring back Lapis")
  tab.click("Catch a wild one")
  expect tab.is_visible("Undo") and tab.count(css(".toast")) == 2
  expect_in_reach(tab, "main", ":is(button, input)")
  tab.click("Field guide")
  wait(11s)
  expect_in_reach(tab, "dialog", "button")
  tab.click("Back to the beetles")
  for name in ["Beryl", "Amber", "Opal"] { tab.hover("Bring back {name}") }
}

test "Undo is for the latest release alone, and lasts for ten seconds" {
  set_time_limit(120s)
  tab = open_page()
  tab.click("Release Lapis")
  tab.click("Release Amber")
  expect tab.count("Undo") == 1 and tab.is_visible("Amber flies off.")
  expect not tab.is_visible("Lapis flies off.")
  tab.click("Undo")
  expect cabinet(tab) == ["Beryl", "Opal", "Amber"]
  tab.click("Release Opal")
  tab.hover("Catch a wild one")  // A toast's time stands still under the pointer.
  wait(9s)
  expect tab.is_visible("Undo")
  wait(2s)
  expect not tab.is_visible("Undo") and cabinet(tab) == ["Beryl", "Amber"]
}

test "the notice says when there's room, and a reload ends both it and Undo" {
  set_time_limit(120s)
  tab = open_game(full_game())
  undo_too_late(tab, "Beryl")
  tab.click("Release Lapis")
  expect tab.texts(css(".waiting p"))
    == ["There's room in the cabinet now. Closing this notice lets Beryl go for good."]
  expect tab.is_visible("Undo")
  tab.reload()
  expect tab.count(css(".waiting")) == 0 and not tab.is_visible("Undo")
  expect cabinet(tab).size == 23 and not cabinet(tab).has("Beryl") and not cabinet(tab).has("Lapis")
}
