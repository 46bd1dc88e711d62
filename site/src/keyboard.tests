// Larvae eat only when Feed is pressed for them, and never because another press was repeated.
import test_tabs { BrowserTab, css, wait }
import ./game { Game, for_milliner, founders, game_with, six_larvae }
import ./testing/opening { open_game, open_page, saved_game }
import ./testing/presses { buy_loupe }
import ./testing/readings { places_with, purse }

with test_tabs

fn after_fern() -> Game {
  var game = game_with(larvae: six_larvae)
  game.feed(six_larvae, :fern)
  game
}

fn press_twice(tab: BrowserTab, button: Str, key: Str, gap: Duration = 120ms) {
  tab.press_in(button, key)
  wait(gap)
  tab.press(key)
}

fn hold(tab: BrowserTab, button: Str, key: Str) {
  tab.focus(button)
  tab.key_down(key)
  for _ in 0..20 {
    wait(100ms)
    tab.key_repeat(key)
  }

  tab.key_up(key)
}

fn expect_hungry(tab: BrowserTab, guineas: Int) {
  wait(3s)
  expect tab.count(css(".larvae li")) == 6 and tab.is_visible("0 broods raised")
  expect purse(tab) == guineas and tab.count(css(".forecast")) == 0
  expect tab.texts(css(".diets [aria-pressed=true]")) == ["Oak +0%"]
  expect tab.count(css(".nursery:focus-within")) == 1
}

fn tab_to(tab: BrowserTab, button: Str) {
  for _ in 0..8 {
    if not tab.is_focused(button) { tab.press("tab") }
  }

  expect tab.is_focused(button)
}

test "a key that's repeated or held on Take back the meal leaves the larvae hungry" {
  set_time_limit(120s)
  (key, gap) = (each("enter", "space"), each<Duration?>(120ms, 1s, none))
  tab = open_game(after_fern())
  button = "Take back the meal"
  if gap is some(time) { press_twice(tab, button, key, gap: time) } else { hold(tab, button, key) }
  expect_hungry(tab, 4)
  for next in ["Fig +4%", "Feed"] {
    tab_to(tab, next)
    tab.press(key)
  }

  wait(1.3s)
  expect purse(tab) == 4 and places_with(tab, ".nursery .jewels", ".primary") == [1]
}

test "a second Enter on Lay eggs feeds nothing" {
  set_time_limit(120s)
  tab = open_page()
  for name in ["Beryl", "Amber"] { tab.press_in("Pair {name}", "enter") }
  press_twice(tab, "Lay eggs", "enter")
  expect_hungry(tab, 5)
}

test "a second Enter on Lay eggs anyway feeds nothing" {
  set_time_limit(120s)
  tab = open_game(game_with(young: [for_milliner]))
  for button in ["Pair Beryl", "Pair Amber", "Lay eggs"] { tab.press_in(button, "enter") }
  press_twice(tab, "Lay eggs anyway", "enter")
  expect_hungry(tab, 5)
}

// Each of these ends with a press that moves the focus, since its button goes away.
const errands: List<List<Text>> = [
  ["Undo"],
  ["Dismiss"],
  [buy_loupe],
  ["Release Amber"],
  ["Catch a wild one", "Undo"],
  ["Field guide", "Back to the beetles"],
  ["Start over", "Cancel"],
  ["Offer Jasper to the collector", "Open the next letter"],
]

test "whatever is pressed after leaving Feed, pressing the key again feeds nothing" {
  set_time_limit(120s)
  var game = game_with(cabinet: founders + [for_milliner])
  game.breed(:own(0), :own(1), 7)
  tab = open_game(game)
  tab.press_in("Release Opal", "enter")
  tab.focus("Feed")
  errand = errands[each(0..errands.size)]
  if errand[0] == "Undo" or errand[0] == "Dismiss" { tab.press("f8") }
  for button in errand { tab.press_in(button, "enter") }
  for _ in 0..2 { tab.press("enter") }
  wait(3s)
  expect saved_game(tab).larvae == game.larvae
}

test "nor does a key feed larvae that came with a reload, or from another tab" {
  set_time_limit(120s)
  tab = open_game(after_fern())
  tab.focus("Take back the meal")
  open_page().click("Take back the meal")
  if each(false, true) { tab.reload() }
  tab.press("enter")
  expect_hungry(tab, 4)
}

test "after a toast, the focus is on the leaf that was chosen, and Tab still leads to Feed" {
  set_time_limit(120s)
  tab = open_game(game_with(larvae: six_larvae))
  for button in ["Release Opal", "Fern −2%"] { tab.press_in(button, "enter") }
  tab_to(tab, "Feed")
  tab.press("f8")
  tab.press("enter")
  expect tab.is_focused("Fern −2%")
  tab_to(tab, "Feed")
  tab.press("enter")
  wait(1.3s)
  expect tab.texts(css(".origin")) == ["Child of Beryl and Lapis, raised on fern"]
}
