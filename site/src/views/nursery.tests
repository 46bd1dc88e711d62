import test_tabs { BrowserTab, css, wait }
import ../game { dull, for_captain, for_milliner, founders, game_with, six_larvae }
import ../testing/opening { open_game, open_page, saved_game }
import ../testing/other_tabs { save_unheard }
import ../testing/presses { buy_loupe, deliver, lay_eggs, raise_brood }
import ../testing/readings { cabinet, purse, status }

with test_tabs

test "eggs need two beetles, and a third choice replaces the first" {
  set_time_limit(120s)
  tab = open_page()
  tab.click("Pair Beryl")
  expect status(tab) == "Choose a mate for Beryl." and tab.is_disabled("Lay eggs")
  tab.click("Pair Lapis")
  tab.click("Pair Opal")
  expect status(tab) == "Lapis and Opal are paired." and not tab.is_disabled("Lay eggs")
  tab.click("Pair Opal")
  expect status(tab) == "Choose a mate for Lapis." and tab.is_disabled("Lay eggs")
}

test "a diet stretches the shell as the nursery said it would, and leaves the records alone" {
  set_time_limit(120s)
  tab = open_page()
  lay_eggs(tab, "Beryl", "Opal")
  records = tab.texts(css(".larvae .record"))
  (count, thickness) = records[0].cut(' ').0.cut_text("×")
  inherited = thickness?.to_int() else panic("a record has a thickness")
  grown = (F64(inherited) * 1.04).to_fixed(1)
  peak = (F64(inherited) * 3.12).to_fixed(0)
  expect tab.texts(css(".diets [aria-pressed]"))
    == ["Lichen −4%", "Fern −2%", "Oak +0%", "Clover +2%", "Fig +4%"]
  tab.click("Fig +4%")
  expect tab.texts(css(".peaks"))[0].starts_with("{peak} · ")
  inner =
    records[0].cut_last(' ').1?.cut_text("×").1?.to_int() else panic("a record has two stacks")
  expect tab.texts(css(".peaks"))[0].ends_with(" · {(F64(inner) * 3.12).to_fixed(0)} nm")
  tab.click("Feed")
  wait(1.3s)
  expect tab.texts(css(".nursery .jewel .record")) == records
  expect tab.texts(css(".origin")) == ["Child of Beryl and Opal, raised on fig"]
  expect tab.texts(css(".inherited"))[0] == "Passes on {count} layers of {inherited} nm"
  expect tab.texts(css(".grown"))[0] == "Grown to {grown} nm, reflecting {peak} nm"
}

// These parents grew to 240 or 260 nm, and larvae that took after that would lie around it.
test "larvae take after their parents' records, and not after their stretched shells" {
  set_time_limit(120s)
  parent = Record((9, 250), (9, 250))
  tab = open_game(game_with(cabinet: [parent, parent], diet: each(Diet.lichen, Diet.fig)))
  lay_eggs(tab, "Beryl", "Lapis")
  records = tab.texts(css(".larvae .record"))
  expect records.size == 6
  for record in records {
    for stack in record.split_text(" · ") {
      expect stack.cut_text("×").1?.to_int() is some(242..=258)
    }
  }
}

test "a meal that's cut off by a reload leaves the same larvae, and a second press adds no brood" {
  set_time_limit(120s)
  tab = open_page()
  lay_eggs(tab, "Beryl", "Opal")
  records = tab.texts(css(".larvae .record"))
  tab.click("Feed")
  tab.reload()
  expect tab.texts(css(".larvae .record")) == records
  tab.double_click("Feed")
  wait(2.5s)
  expect tab.count(css(".nursery .jewel")) == 6 and tab.count(css(".toast")) == 0
}

test "the same pair has a different brood the next time" {
  set_time_limit(120s)
  tab = open_page()
  raise_brood(tab, "Beryl", "Opal")
  first = tab.texts(css(".nursery .record"))
  raise_brood(tab, "Beryl", "Opal")
  expect tab.is_visible("2 broods raised") and tab.texts(css(".nursery .record")) != first
}

test "the young that are kept or paired move to the cabinet" {
  set_time_limit(120s)
  tab = open_page()
  raise_brood(tab, "Beryl", "Opal")
  tab.click("Keep Onyx")
  lay_eggs(tab, "Jasper", "Lapis")
  expect tab.texts(css(".jewel h3")) == ["Beryl", "Lapis", "Amber", "Opal", "Onyx", "Jasper"]
}

test "two tabs that feed the same larvae at once raise one brood" {
  set_time_limit(120s)
  tab = open_page()
  lay_eggs(tab, "Beryl", "Opal")
  other = open_page()
  other.click("Lichen −4%")
  tab.click("Feed")
  other.click("Feed")
  wait(1.5s)
  expect tab.count(css(".nursery .jewel")) == 6
  expect other.texts(css(".jewel")) == tab.texts(css(".jewel"))
}

test "a meal that another tab got in ahead of isn't given to the next brood" {
  set_time_limit(120s)
  tab = open_page()
  lay_eggs(tab, "Beryl", "Opal")
  other = open_page()
  other.click("Feed")
  wait(1s)
  tab.click("Fig +4%")
  tab.click("Feed")
  wait(300ms)
  lay_eggs(other, "Lapis", "Amber")
  wait(2s)
  expect status(tab) == "The larvae of Lapis and Amber are hungry."
  expect tab.is_visible("Those larvae have already been fed.")
}

fn questions(tab: BrowserTab) -> List<Text> { tab.texts(css("dialog h2")) }

test "Lay eggs asks before a winner flies off, and declining changes nothing" {
  set_time_limit(120s)
  tab = open_game(game_with(young: [for_milliner, dull, dull]))
  before = saved_game(tab)
  lay_eggs(tab, "Beryl", "Lapis")
  expect questions(tab) == ["Let Jasper fly off?"]
  if each(false, true) { tab.press("escape") } else { tab.click("Cancel") }
  expect saved_game(tab) == before and status(tab) == "Beryl and Lapis are paired."
  expect tab.count(css(".nursery .jewel")) == 3 and tab.count(css(".larvae li")) == 0
  tab.click("Lay eggs")
  tab.click("Lay eggs anyway")
  expect tab.count(css(".nursery .jewel")) == 0 and tab.count(css(".larvae li")) == 6
}

test "a paired winner isn't asked about" {
  set_time_limit(120s)
  tab = open_game(game_with(young: [for_milliner, dull, dull]))
  lay_eggs(tab, "Jasper", "Beryl")
  expect questions(tab).is_empty() and tab.count(css(".larvae li")) == 6
}

test "the question names each winner that would fly off" {
  set_time_limit(120s)
  tab = open_game(game_with(young: [for_milliner, for_milliner, dull, for_milliner, for_milliner]))
  lay_eggs(tab, "Zircon", "Beryl")
  expect questions(tab) == ["Let Jasper, Onyx and Topaz fly off?"]
}

test "a gift among the young is asked about, unless the eggs would be refused anyway" {
  set_time_limit(120s)
  tab = open_game(game_with(cabinet: List.filled(24, dull), young: [for_milliner, dull]))
  tab.click("Offer Rutile to the collector")
  tab.click("Open the next letter")
  lay_eggs(tab, "Beryl", "Lapis")
  expect questions(tab) == ["Let Kyanite fly off?"]
  expect tab.has_text(css("dialog"), "Kyanite is a collector's gift.")
  tab.click("Cancel")
  tab.click("Pair Jet")
  tab.click("Lay eggs")
  expect tab.is_visible("There isn't room in the cabinet. Release a beetle first.")
  expect questions(tab).is_empty() and tab.texts(css(".nursery h3")) == ["Jet", "Kyanite"]
}

test "agreeing doesn't cover a winner that another tab has raised since" {
  set_time_limit(120s)
  kept = [dull, dull, for_milliner, for_milliner]
  tab = open_game(game_with(cabinet: kept, young: [for_milliner, dull]))
  lay_eggs(tab, "Beryl", "Lapis")
  other = open_page()
  other.click("Keep Jasper")
  raise_brood(other, "Amber", "Opal")
  expect other.count(css(".nursery .jewel .primary")) > 0
  before = saved_game(other)
  expect questions(tab) == ["Let Jasper fly off?"]
  tab.click("Lay eggs anyway")
  expect saved_game(tab) == before and tab.count(css(".nursery .jewel")) == 6
  expect tab.has_text(css(".toast"), "No eggs were laid, since ")
  expect tab.has_text(css(".toast"), " meets an open request.") and questions(tab).is_empty()
}

test "agreeing still lays the eggs if another tab has only kept the winner" {
  set_time_limit(120s)
  tab = open_game(game_with(young: [for_milliner, dull]))
  lay_eggs(tab, "Beryl", "Lapis")
  open_page().click("Keep Jasper")
  tab.click("Lay eggs anyway")
  expect tab.count(css(".larvae li")) == 6 and cabinet(tab).has("Jasper")
}

test "a hired parent is paid for when the eggs are laid, and needs no place in the cabinet" {
  set_time_limit(120s)
  tab = open_game(game_with(cabinet: List.filled(23, dull) + [for_captain], young: [for_milliner]))
  deliver(tab, "Nacre", 3)
  before = saved_game(tab)
  tab.click("Pair Nacre")
  tab.click("Pair Beryl")
  expect status(tab) == "Nacre and Beryl are paired. Hiring costs 3 guineas, and you have 8."
  tab.click("Lay eggs")
  tab.click("Cancel")
  expect purse(tab) == 8 and saved_game(tab) == before
  tab.click("Lay eggs")
  tab.click("Lay eggs anyway")
  expect purse(tab) == 5 and status(tab) == "The larvae of Nacre and Beryl are hungry."
  expect saved_game(tab).album == before.album and saved_game(tab).cabinet == before.cabinet
  expect tab.is_visible("24 of 24 places") and tab.texts(css(".album button")) == ["Pair"]
}

test "a pair that's too dear is refused before any question, and no young fly off" {
  set_time_limit(120s)
  before = game_with(cabinet: [], young: [for_captain], answered: 2, spent: 6)
  tab = open_game(before)
  lay_eggs(tab, "Lapis", "Amber")
  expect status(tab) == "Lapis and Amber are paired. Hiring costs 6 guineas, and you have 5."
  expect tab.is_visible("You can't afford that. It costs 6 guineas, and you have 5.")
  expect questions(tab).is_empty() and saved_game(tab) == before
  expect tab.is_visible("Offer Beryl to the collector")
}

test "with no guineas, all that was free still is" {
  set_time_limit(120s)
  tab = open_game(game_with(cabinet: founders + [for_milliner], spent: 5))
  tab.click("Catch a wild one")
  tab.click("Hint")
  expect tab.count(css(".hint")) == 1
  raise_brood(tab, "Beryl", "Zircon")
  expect tab.count(css(".nursery .jewel")) == 6 and purse(tab) == 0
  deliver(tab, "Jasper", 1)
  expect purse(tab) == 3
}

test "a beetle that's delivered leaves the pair, whichever tab delivers it" {
  set_time_limit(120s)
  tab = open_game(game_with(cabinet: founders + [for_milliner]))
  tab.click("Pair Beryl")
  tab.click("Pair Jasper")
  deliver(if each(false, true) { open_page() } else { tab }, "Jasper", 1)
  expect status(tab) == "Choose a mate for Beryl." and tab.is_disabled("Lay eggs")
  expect tab.attribute("Pair Jasper", "aria-pressed") == "false"
}

test "a tab that hasn't heard of a delivery doesn't hire the beetle by accident" {
  set_time_limit(120s)
  var elsewhere = game_with(cabinet: founders + [for_milliner])
  tab = open_game(elsewhere)
  _ = elsewhere.offer(4, elsewhere.letters()[0])
  save_unheard(tab, elsewhere)
  lay_eggs(tab, "Beryl", "Jasper")
  expect tab.is_visible("That beetle is no longer here.") and saved_game(tab) == elsewhere
  expect status(tab) == "Choose a mate for Beryl." and purse(tab) == 8
}

test "nothing can be paired until the larvae have eaten, and nothing chosen while they eat" {
  set_time_limit(120s)
  tab = open_game(game_with(larvae: six_larvae))
  pair_buttons = "button[aria-label^=Pair]"
  expect tab.count(css(pair_buttons)) == 4 and tab.count(css("{pair_buttons}:disabled")) == 4
  tab.click("Clover +2%")
  expect tab.count(css(".nursery :disabled")) == 0
  tab.click("Feed")
  expect tab.count(css(".diets [aria-pressed]:disabled")) == 5
  expect tab.is_disabled(buy_loupe)
  expect tab.count(css("{pair_buttons}:disabled")) == 4
  wait(1.3s)
  expect tab.count(css(pair_buttons)) == 10 and tab.count(css("{pair_buttons}:disabled")) == 0
  expect tab.texts(css(".bench h2")) == ["Jasper"]
  expect tab.texts(css(".grown"))
    == ["Grown to 167.3 nm, reflecting 502 nm", "Grown to 191.8 nm, reflecting 575 nm"]
}

test "with a full cabinet, a winner can't be kept but can be offered, and its gift waits for room" {
  set_time_limit(120s)
  tab = open_game(game_with(larvae: six_larvae))
  for _ in 0..20 { tab.click("Catch a wild one") }
  tab.click("Feed")
  wait(1.3s)
  before = saved_game(tab)
  tab.click("Keep Rutile")
  expect tab.is_visible("There isn't room in the cabinet. Release a beetle first.")
  expect saved_game(tab) == before
  deliver(tab, "Rutile", 1)
  expect purse(tab) == 8
  expect tab.texts(css(".nursery h3"))
    == ["Jet", "Kyanite", "Sphene", "Larimar", "Tektite", "Beryl 2"]
  tab.click("Release Beryl")
  tab.click("Keep Beryl 2")
  expect cabinet(tab)[23..] == ["Beryl 2"]
}
