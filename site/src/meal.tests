import test_tabs { BrowserTab, css, wait }
import ./game { for_captain, founders, game_with, six_larvae }
import ./layers { Diet }
import ./testing/opening { open_game, open_page, saved_game, with_saved_lot }
import ./testing/other_tabs { save_unheard }
import ./testing/presses { buy_loupe, deliver, lay_eggs }
import ./testing/readings { cabinet, places_with, purse, status }

with test_tabs

const take_back = "Take back the meal"

fn feed(tab: BrowserTab, diet: Diet) {
  tab.click(css(".diets button:nth-child({Int(diet) + 1})"))
  tab.click("Feed")
  wait(1.3s)
}

fn larvae(tab: BrowserTab) -> List<Text> { tab.texts(css(".larvae .record")) }

fn young(tab: BrowserTab) -> List<Text> { tab.texts(css(".nursery h3")) }

test "after a reload, a meal can be taken back for a guinea, and another leaf fed" {
  set_time_limit(120s)
  tab = open_game(game_with(larvae: six_larvae))
  expect not tab.is_visible(take_back)
  feed(tab, :fern)
  expect young(tab).size == 6 and tab.count(css(".nursery .jewel :is(.primary, .also-meets)")) == 0
  tab.reload()
  expect tab.texts(css(".nursery .price")) == ["Costs 1 guinea."]
  tab.click(take_back)
  expect purse(tab) == 4 and tab.is_visible("0 broods raised") and not tab.is_visible(take_back)
  expect larvae(tab) == [
    "9×164 · 9×188", "10×156 · 10×232", "10×200 · 10×200",
    "9×170 · 9×202", "3×140 · 3×140", "10×172 · 7×208",
  ]
  expect tab.count(css(".forecast, .winner, .promise")) == 0 and tab.is_visible(buy_loupe)
  feed(tab, :fig)
  expect purse(tab) == 4 and tab.is_visible("1 brood raised")
  expect places_with(tab, ".nursery .jewels", ".primary") == [1]
  expect places_with(tab, ".nursery .jewels", ".also-meets") == [3]
  expect tab.texts(css(".also-meets")) == ["Meets request 2: Mr. Tobias Quill, conjuror"]
  tab.click("Inspect {young(tab)[2]}")
  expect tab.texts(css(".grown")) == List.filled(2, Text("Grown to 208.0 nm, reflecting 624 nm"))
  expect tab.texts(css(".inherited")) == List.filled(2, Text("Passes on 10 layers of 200 nm"))
}

test "the loupe comes back with the larvae, and nothing is asked about winners" {
  set_time_limit(120s)
  tab = open_game(game_with(larvae: six_larvae))
  tab.click(buy_loupe)
  expect purse(tab) == 3 and places_with(tab, ".larvae", ".winner") == [1, 2]
  expect tab.texts(css(".winner")) == ["Winner for request 1", "Winner for request 3"]
  feed(tab, :oak)
  tab.click(take_back)
  expect tab.count(css("dialog")) == 0 and purse(tab) == 2 and tab.count(css(".forecast")) == 12
  tab.reload()
  tab.click("Lichen −4% 1 winner")
  expect places_with(tab, ".larvae", ".winner") == [4]
  expect tab.texts(css(".winner")) == ["Winner for request 1"]
  feed(tab, :lichen)
  expect tab.texts(css(".nursery .jewel:nth-child(4) .seen-as")) == ["green", "gold"]
}

test "each meal that's taken back costs another guinea, until there are none" {
  set_time_limit(120s)
  tab = open_game(game_with(larvae: six_larvae))
  tab.click(buy_loupe)
  for left in [2, 1, 0] {
    feed(tab, :fern)
    tab.click(take_back)
    expect purse(tab) == left
  }

  feed(tab, :fern)
  before = saved_game(tab)
  tab.click(take_back)
  expect tab.is_visible("You can't afford that. It costs 1 guinea, and you have 0.")
  expect saved_game(tab) == before and young(tab).size == 6 and tab.is_visible("1 brood raised")
}

test "an adult that's a larva again leaves the pair and the bench, whichever tab presses" {
  set_time_limit(120s)
  tab = open_game(game_with(larvae: six_larvae))
  feed(tab, :fern)
  tab.click("Catch a wild one")
  tab.click("Pair Beryl")
  tab.click("Pair Jasper")
  tab.click("Inspect Jasper")
  presser = if each(false, true) { open_page() } else { tab }
  presser.click(take_back)
  expect cabinet(tab) == ["Beryl", "Lapis", "Amber", "Opal", "Spinel"]
  expect tab.texts(css(".bench h2")) == ["Beryl"]
  expect tab.texts(css(".jewel:has([aria-pressed=true]) h3")) == ["Beryl"]
  feed(tab, :oak)
  expect status(tab) == "Choose a mate for Beryl."
}

type Meanwhile = nothing | fed(Diet) | laid

test "a late press does nothing, whatever another tab has done since the meal that it was for" {
  set_time_limit(120s)
  tab = open_game(game_with(larvae: six_larvae))
  feed(tab, :fern)
  var elsewhere = saved_game(tab)
  meal = elsewhere.meal else panic("the larvae were fed")
  meanwhile = each(Meanwhile.nothing, Meanwhile.fed(:fig), Meanwhile.fed(:fern), Meanwhile.laid)
  if meanwhile == :laid { elsewhere.breed(:own(0), :own(2), 7) } else { elsewhere.take_back(meal) }
  if meanwhile is :fed(diet) { elsewhere.feed(six_larvae, diet) }
  save_unheard(tab, elsewhere)
  tab.click(take_back)
  expect tab.is_visible("That meal has been taken back already, or new eggs have been laid.")
  expect saved_game(tab) == elsewhere and purse(tab) == if meanwhile == :laid { 5 } else { 4 }
  match meanwhile {
    :nothing => expect status(tab) == "The larvae of Beryl and Lapis are hungry."
    :fed(diet) => {
      tab.click("Inspect Spinel")
      expect tab.texts(css(".origin")) == ["Child of Beryl and Lapis, raised on {diet.name}"]
    }
    :laid => expect status(tab) == "The larvae of Beryl and Amber are hungry."
  }
}

test "a hired parent is neither refunded nor paid for again" {
  set_time_limit(120s)
  tab = open_game(game_with(cabinet: founders + [for_captain]))
  expect not tab.is_visible(take_back)
  deliver(tab, "Jasper", 3)
  expect purse(tab) == 8
  lay_eggs(tab, "Jasper", "Beryl")
  expect purse(tab) == 5 and not tab.is_visible(take_back)
  before = larvae(tab)
  feed(tab, :oak)
  tab.click(take_back)
  expect purse(tab) == 4 and larvae(tab) == before
  expect status(tab) == "The larvae of Jasper and Beryl are hungry."
  feed(tab, :oak)
  expect purse(tab) == 4 and young(tab).size == 6
}

test "adults that were kept are larvae again too, even if that's all of them" {
  set_time_limit(120s)
  tab = open_game(game_with(larvae: six_larvae))
  feed(tab, :fern)
  for name in young(tab) { tab.click("Keep {name}") }
  expect cabinet(tab).size == 10
  tab.click(take_back)
  expect cabinet(tab) == ["Beryl", "Lapis", "Amber", "Opal"] and larvae(tab).size == 6
}

test "the page says which adult is in the way, if one was released or delivered" {
  set_time_limit(120s)
  tab = open_game(game_with(larvae: six_larvae))
  feed(tab, :oak)
  tab.click("Keep Onyx")
  tab.click("Release Onyx")
  tab.click(take_back)
  expect tab.is_visible("The meal can't be taken back, since Onyx has flown off.")
  tab.click("Undo")
  tab.click(take_back)
  expect purse(tab) == 4 and cabinet(tab).size == 4 and not tab.is_visible("Undo")
  feed(tab, :oak)
  deliver(tab, "Spinel", 1)
  before = saved_game(tab)
  tab.click(take_back)
  expect tab.is_visible("The meal can't be taken back, since Spinel has gone to a collector.")
  expect saved_game(tab) == before and purse(tab) == 7
}

test "on a phone the button fits, and a double click costs one guinea and does no more" {
  set_time_limit(120s)
  tab = open_game(game_with(larvae: six_larvae))
  tab.resize(each(320, 1280), 800)
  feed(tab, :fern)
  expect not tab.overflows_horizontally(css("html"))
  tab.double_click(take_back)
  wait(1.3s)
  expect saved_game(tab)
    == with_saved_lot(tab, game_with(larvae: six_larvae, spent: 1, next_id: 10))
}
