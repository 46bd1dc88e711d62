import test_tabs { css }
import ../collectors
import ../game { for_captain, game_with }
import ../layers { Diet, Record }
import ../testing/canvases { hue_at }
import ../testing/opening { open_game }
import ../testing/presses { deliver, take_in_hand }
import ../testing/readings { purse }

with test_tabs

test "an accepted beetle is shown off, and stays in the album under its own collector's lights" {
  set_time_limit(120s)
  tab = open_game(game_with(cabinet: [collectors.request_in_new_game(3).example], answered: 3))
  tab.double_click("Offer Beryl")
  expect tab.texts(css(".thanks .words")) == ["Beryl is green at the window, and red by candle."]
  expect hue_at(tab, ".thanks .lit-window canvas", 0.52, 0.5) == :green
  expect hue_at(tab, ".thanks .lit-candle canvas", 0.52, 0.5) == :red
  tab.click("Open the next letter")
  expect tab.texts(css(".origin")) == ["A collector's gift, raised on oak"]
  tab.reload()
  expect tab.texts(css(".album .seen-as"))
    == ["green", "gold", "red", "green", "blue", "red", "green", "red"]
  expect tab.texts(css(".album h3"))[3] == "The Countess Alexandra Orlova"
}

test "the tenth beetle earns a fellowship, and the letters go on" {
  set_time_limit(120s)
  winners = [9, 10].map(number => collectors.request_in_new_game(number).example)
  tab = open_game(game_with(cabinet: winners, answered: 9))
  tab.click("Offer Beryl")
  expect tab.is_visible("You are a Fellow of the Society")
  tab.press("escape")
  expect tab.is_visible("Request 11")
  tab.click("Offer Lapis to the collector")
  expect tab.is_visible("Accepted with delight")
}

test "an entry shows the record that its beetle passes on, whatever it was raised on" {
  set_time_limit(120s)
  tab = open_game(game_with(cabinet: [for_captain], diet: each(Diet.oak, Diet.clover)))
  deliver(tab, "Beryl", 3)
  expect tab.texts(css(".album .record")) == ["10×156 · 10×232"]
}

test "the thanks for the tenth request say that the letters go on, even if it isn't the last" {
  set_time_limit(120s)
  tab = open_game(
    game_with(cabinet: [Record((6, 162), (14, 208)), Record((10, 144), (10, 205))], answered: 8)
  )
  expect purse(tab) == 29
  take_in_hand(tab, 10)
  tab.click("Offer Beryl to the collector")
  expect tab.texts(css(".thanks .words + p"))[0].ends_with(
    "request 12, which has just arrived. The letters will keep coming for as long as you answer them."
  )
  tab.click("Open the next letter")
  take_in_hand(tab, 9)
  tab.click("Offer Lapis to the collector")
  expect tab.texts(css(".thanks .words + p"))[0].ends_with("request 13, which has just arrived.")
  expect purse(tab) == 35
}
