import test_tabs { BrowserTab, css, wait }
import ./beetle { Larvae }
import ./game { game_with, six_larvae }
import ./testing/opening { open_game, open_page, saved_game }
import ./testing/other_tabs { save_unheard }
import ./testing/presses { buy_loupe, deliver, lay_eggs, take_in_hand }
import ./testing/readings { places_with, purse }

with test_tabs

test "the loupe shows each leaf's colors and winners, until the larvae are fed" {
  set_time_limit(120s)
  tab = open_game(game_with(larvae: six_larvae))
  records = tab.texts(css(".larvae .record"))
  expect tab.count(css(".forecast, .winner, .promise")) == 0
  tab.click(buy_loupe)
  bought = saved_game(tab)
  expect purse(tab) == 3 and not tab.is_visible(buy_loupe)
  expect tab.texts(css(".promise"))
    == ["1 winner", "0 winners", "2 winners", "2 winners", "2 winners"]
  expect places_with(tab, ".larvae", ".winner") == [1, 2]
  tab.click("Fig +4% 2 winners")
  expect tab.texts(css(".larvae li:nth-child(3) .forecast")) == ["red", "red"]
  take_in_hand(tab, 2)
  expect tab.texts(css(".larvae li:nth-child(3) .forecast")) == ["red", "green"]
  expect saved_game(tab) == bought
  tab.reload()
  tab.click("Fig +4% 2 winners")
  expect places_with(tab, ".larvae", ".winner") == [1, 3]
  tab.click("Feed")
  wait(1.3s)
  expect places_with(tab, ".nursery .jewels", ":is(.primary, .also-meets)") == [1, 3]
  expect tab.texts(css(".nursery .record")) == records and records[2] == "10×200 · 10×200"
  lay_eggs(tab, "Jasper", "Peridot")
  expect tab.is_visible(buy_loupe) and tab.count(css(".forecast")) == 0 and purse(tab) == 3
}

test "a winner's mark has the number of each open request that it would meet" {
  set_time_limit(120s)
  twofold = Record((14, 167), (16, 221))
  larvae = Larvae { ..six_larvae, records: [twofold] }
  tab = open_game(game_with(cabinet: [twofold], larvae: larvae, answered: 3))
  tab.click(buy_loupe)
  take_in_hand(tab, 5)
  expect tab.texts(css(".winner")) == ["Winner for requests 4, 6"]
  deliver(tab, "Beryl", 4)
  expect tab.texts(css(".winner")) == ["Winner for request 6"]
}

fn swatch(tab: BrowserTab, place: Str) -> Text {
  tab.attribute(css("{place} .swatch"), "style") else panic("a swatch has a color")
}

test "each adult has just the swatches and words that its larva had" {
  set_time_limit(120s)
  tab = open_game(game_with(larvae: six_larvae))
  tab.click(buy_loupe)
  take_in_hand(tab, 2)
  tab.click("Lichen −4% 1 winner")
  words = tab.texts(css(".forecast"))
  swatches = List.filled_by(6, i => {
    first = ".larvae li:nth-child({i + 1}) .peaks + .forecast"
    (swatch(tab, first), swatch(tab, "{first} + .forecast"))
  })

  tab.click("Feed")
  wait(1.3s)
  expect tab.texts(css(".nursery .seen-as")) == words
  for i, name in tab.texts(css(".nursery h3")) {
    tab.click("Inspect {name}")
    expect (swatch(tab, ".stage:first-child"), swatch(tab, ".stage:last-child")) == swatches[i]
  }
}

test "a late press buys nothing, if another tab has paid for those larvae or fed them" {
  set_time_limit(120s)
  is_fed = each(false, true)
  var elsewhere = game_with(larvae: six_larvae)
  tab = open_game(elsewhere)
  if is_fed {
    elsewhere.feed(six_larvae, :fern)
    elsewhere.breed(:own(0), :own(1), 7)
  } else {
    elsewhere.buy_loupe(six_larvae)
  }

  save_unheard(tab, elsewhere)
  tab.click(buy_loupe)
  expect saved_game(tab) == elsewhere
  if is_fed {
    expect purse(tab) == 5 and tab.is_visible("Those larvae have already been fed.")
  } else {
    expect purse(tab) == 3 and tab.is_visible("You already have the loupe for those larvae.")
    expect tab.count(css(".forecast")) == 12
  }
}

test "a loupe that another tab buys during a meal doesn't spoil the meal" {
  set_time_limit(120s)
  tab = open_game(game_with(larvae: six_larvae))
  other = open_page()
  tab.click("Feed")
  other.click(buy_loupe)
  wait(1.3s)
  expect tab.count(css(".nursery .jewel")) == 6 and purse(tab) == 3
}

test "the loupe can take the last two guineas, but not the last one" {
  set_time_limit(120s)
  held = each(1, 2)
  before = game_with(larvae: six_larvae, spent: 5 - held)
  tab = open_game(before)
  tab.resize(320, 700)
  tab.click(buy_loupe)
  if held == 1 {
    expect tab.is_visible("You can't afford that. It costs 2 guineas, and you have 1.")
    expect saved_game(tab) == before
  } else {
    expect purse(tab) == 0 and tab.count(css(".forecast")) == 12
  }

  expect not tab.overflows_horizontally(css("html"))
}

test "a double click on Lay eggs doesn't buy the loupe that takes its place" {
  set_time_limit(120s)
  tab = open_page()
  tab.click("Pair Beryl")
  tab.click("Pair Lapis")
  tab.double_click("Lay eggs")
  expect tab.is_visible(buy_loupe) and purse(tab) == 5
}
