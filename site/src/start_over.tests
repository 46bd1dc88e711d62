// What's left of an erased game in a tab that hears of Start over late, or not at all.
import test_tabs { BrowserTab }
import ./game { for_milliner, founder_names, full_game, game_with }
import ./testing/opening { open_game, open_page, save_key, saved_game }
import ./testing/other_tabs { hear_the_news, play_unheard, save_unheard }
import ./testing/presses { raise_brood, start_over, undo_too_late }
import ./testing/readings { cabinet }

with test_tabs

// This leaves Jasper's id free in the game, and room in the cabinet.
fn lose_a_new_jasper(tab: BrowserTab) {
  tab.click("Catch a wild one")
  tab.click("Release Jasper")
}

test "neither Undo nor Bring back puts an erased game's beetle in the next game" {
  set_time_limit(120s)
  (button, has_heard) = (each("Undo", "Bring back Jasper"), each(false, true))
  tab = open_game(full_game())
  if button == "Undo" { tab.click("Release Jasper") } else { undo_too_late(tab, "Jasper") }
  play_unheard(tab, other => {
    start_over(other)
    lose_a_new_jasper(other)
  })

  expect tab.is_visible(button)
  if has_heard { hear_the_news(tab) } else { tab.click(button) }
  expect cabinet(tab) == founder_names and not tab.is_visible(button)
  tab.reload()
  expect cabinet(tab) == founder_names
}

test "a beetle still waits if the other tab has only gone on with the same game" {
  set_time_limit(120s)
  tab = open_game(full_game())
  jasper = full_game().cabinet[4]
  undo_too_late(tab, "Jasper")
  play_unheard(tab, other => other.click("Release Lapis"))
  if each(false, true) { hear_the_news(tab) }
  tab.click("Bring back Jasper")
  expect cabinet(tab).size == 24 and saved_game(tab).cabinet.last() == jasper
}

test "nor does a beetle join the game that follows a save that was cleared or spoiled" {
  set_time_limit(120s)
  tab = open_game(full_game())
  tab.click("Release Jasper")
  tab.store(:local, save_key, each<Text?>(none, "spoiled"), is_heard: false)
  play_unheard(tab, other => lose_a_new_jasper(other))
  tab.click("Undo")
  expect cabinet(tab) == founder_names
    and tab.is_visible("That game has been erased. This is a new one.")
}

test "an Undo and Start over both work while nothing can be saved" {
  set_time_limit(120s)
  tab = open_game(full_game())
  tab.set_storage_full(true)
  tab.click("Release Jasper")
  tab.click("Undo")
  expect cabinet(tab).size == 24 and cabinet(tab).last() == "Jasper"
  tab.click("Release Jasper")
  start_over(tab)
  expect cabinet(tab) == founder_names and not tab.is_visible("Undo")
}

test "a beetle that was paired in the erased game isn't paired in the next" {
  set_time_limit(120s)
  tab = open_page()
  tab.click("Catch a wild one")
  tab.click("Pair Jasper")
  start_over(open_page())
  tab.click("Catch a wild one")
  expect tab.is_visible("Press Pair on two beetles to breed them.")
}

// Each of these leaves something of its game on the page.
const leftovers: List<List<Text>> = [
  ["Hint", "Inspect Opal", "Pair Jasper", "Release Amber"],
  ["Pair Beryl", "Pair Lapis", "Lay eggs"],
  ["Offer Jasper to the collector"],
]

test "whatever a tab was doing, once it hears of a new game it shows just what a reload would" {
  set_time_limit(120s)
  tab = open_game(game_with(young: [for_milliner]))
  for button in leftovers[each(0..leftovers.size)] { tab.click(button) }
  play_unheard(tab, other => {
    start_over(other)
    raise_brood(other, "Amber", "Opal")
  })

  hear_the_news(tab)
  shown = tab.screen()
  tab.reload()
  expect shown == tab.screen()
}

test "a press that was meant for the erased game does nothing to the next" {
  set_time_limit(120s)
  tab = open_game(game_with(young: [for_milliner]))
  tab.click("Pair Jasper")
  tab.click("Pair Beryl")
  var next = saved_game(tab).successor()
  next.breed(:own(0), :own(1), 7)
  next.feed(next.larvae else panic("eggs were laid"), :oak)
  save_unheard(tab, next)
  tab.click(each("Release Lapis", "Keep Jasper", "Lay eggs", "Offer Jasper to the collector"))
  expect saved_game(tab) == next and tab.is_visible("That game has been erased. This is a new one.")
}
