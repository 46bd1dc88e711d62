import test_tabs { BrowserTab, css }
import ../game { for_captain, for_milliner, founders, game_with }
import ../layers { Record }
import ../testing/opening { open_game, open_page, open_phone, saved_game }
import ../testing/other_tabs { save_unheard }
import ../testing/presses { deliver, lay_eggs, start_over, take_in_hand }
import ../testing/readings { album_numbers, cabinet, open_numbers, purse }

with test_tabs

fn in_hand(tab: BrowserTab) -> Text { tab.texts(css(".letter header small")).join("") }

test "a new game has three letters on the desk, and the first in hand" {
  set_time_limit(120s)
  tab = open_page()
  expect open_numbers(tab) == [1, 2, 3] and in_hand(tab) == "Request 1 of 10"
  expect purse(tab) == 5
  expect tab.texts(css(".collector"))
    == ["Mrs. Odile Fenn, milliner", "Mr. Tobias Quill, conjuror", "Captain Ines Marlow, retired"]
  expect tab.texts(css(".wish")) == [
    "green at the window", "gold by candle",
    "red at the window", "green at the window, tilted 50°",
    "blue at the window", "red by candle",
  ]
}

test "the page follows the letter in hand, in its own tab alone, until a reload" {
  set_time_limit(120s)
  tab = open_page()
  other = open_page()
  tab.click("Hint")
  take_in_hand(tab, 2)
  expect in_hand(tab) == "Request 2 of 10" and in_hand(other) == "Request 1 of 10"
  tab.click("Inspect Amber")
  expect tab.value("Right tilt") == "50"
  expect tab.texts(css(".judgment")) == ["No, Amber is orange.", "Yes, Amber is green."]
  expect tab.texts(css("[aria-label=Amber] .seen-as")) == ["orange", "green"]
  expect tab.count(css(".hint")) == 0
  tab.click("Hint")
  expect tab.texts(css(".hint")) == ["Breed toward the dashed spectrum, which is 10×208 · 10×216."]
  other.click("Catch a wild one")
  expect in_hand(tab) == "Request 2 of 10"
  tab.reload()
  expect in_hand(tab) == "Request 1 of 10"
}

test "the Captain's beetle is accepted only with the Captain's letter in hand" {
  set_time_limit(120s)
  tab = open_game(game_with(cabinet: founders + [for_captain]))
  before = saved_game(tab)
  expect tab.texts(css("[aria-label=Jasper] .also-meets"))
    == ["Meets request 3: Captain Ines Marlow, retired"]
  tab.click("Inspect Jasper")
  tab.click("Offer Jasper")
  expect tab.is_visible("The collector hands it back. It has to be right under both lights.")
  expect saved_game(tab) == before
  take_in_hand(tab, 3)
  expect tab.count(css(".also-meets")) == 0
  deliver(tab, "Jasper", 3)
  expect open_numbers(tab) == [1, 2, 4] and in_hand(tab) == "Request 1 of 10" and purse(tab) == 8
  expect tab.texts(css("[aria-label=Zircon] .record"))[0].ends_with(" · 3×221")
  expect tab.count(css(".also-meets, .jewel .primary")) == 0
  tab.reload()
  expect album_numbers(tab) == ["Request 3"]
  expect tab.is_visible("Jasper is blue at the window, and red by candle.")
}

test "a letter that another tab answers leaves this tab's hand for good" {
  set_time_limit(120s)
  tab = open_game(game_with(cabinet: founders + [for_captain]))
  take_in_hand(tab, 3)
  other = open_page()
  deliver(other, "Jasper", 3)
  expect in_hand(tab) == "Request 1 of 10"
  start_over(other)
  expect open_numbers(tab) == [1, 2, 3] and in_hand(tab) == "Request 1 of 10"
}

test "a beetle that meets two letters is a winner with a third in hand, and answers just one" {
  set_time_limit(120s)
  tab = open_game(game_with(cabinet: [], young: [Record((14, 167), (16, 221))], answered: 3))
  tab.click("Catch a wild one")
  tab.click("Catch a wild one")
  take_in_hand(tab, 5)
  expect tab.texts(css("[aria-label=Beryl] .also-meets")) == [
    "Meets request 4: The Countess Alexandra Orlova",
    "Meets request 6: A gentleman who gives no name",
  ]
  lay_eggs(tab, "Jasper", "Zircon")
  expect tab.is_visible("Let Beryl fly off?")
  tab.click("Cancel")
  expect purse(tab) == 14
  deliver(tab, "Beryl", 6)
  expect purse(tab) == 17
  expect open_numbers(tab) == [4, 5, 7] and album_numbers(tab)[3..] == ["Request 6"]
}

test "of two tabs that offer at once, both are accepted only if their letters differ" {
  set_time_limit(120s)
  var elsewhere = game_with(cabinet: founders + [for_captain, for_captain, for_milliner])
  tab = open_game(elsewhere)
  _ = elsewhere.offer(4, elsewhere.letters()[2])
  save_unheard(tab, elsewhere)
  if each(false, true) {
    deliver(tab, "Peridot", 1)
    expect album_numbers(tab) == ["Request 3", "Request 1"] and open_numbers(tab) == [2, 4, 5]
    expect purse(tab) == 11
  } else {
    take_in_hand(tab, 3)
    tab.click("Offer Zircon to the collector")
    expect tab.is_visible("That letter is no longer open. Read the new one first.")
    expect saved_game(tab) == elsewhere and cabinet(tab).has("Zircon")
    expect purse(tab) == 8
  }
}

test "each letter shows its own fee, and pays just that" {
  set_time_limit(120s)
  tab = open_game(game_with(cabinet: [Record((14, 166), (8, 266))], answered: 9))
  expect tab.texts(css(".fee")) == ["Pays 3 guineas", "Pays 5 guineas", "Pays 5 guineas"]
  expect purse(tab) == 32
  take_in_hand(tab, 11)
  tab.click("Offer Beryl")
  expect tab.has_text(css(".thanks"), "You are paid 5 guineas") and purse(tab) == 37
  expect tab.has_text(css(".thanks"), "may suit request 13,")
}

test "on a phone the desk is above the bench, and nothing scrolls sideways" {
  set_time_limit(120s)
  tab = open_phone()
  desk = tab.bounding_box(css(".desk"))
  expect desk.y + desk.height <= tab.bounding_box(css(".bench")).y
  for width in [390, 320] {
    tab.resize(width, 800)
    for part in ["html", "[role=tablist]"] { expect not tab.overflows_horizontally(css(part)) }
  }
}
