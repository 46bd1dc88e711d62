import test_tabs { css, wait }
import ../collectors
import ../helpers { hue_at, open_saved }

with test_tabs

test "an accepted beetle is shown off, and stays in the album under its own collector's lights" {
  set_time_limit(120s)
  tab = open_saved([collectors.request(3).example], delivered: 3)
  tab.double_click("Offer Beryl")
  expect tab.texts(css(".thanks .words")) == ["Beryl is green at the window, and red by candle."]
  expect hue_at(tab, ".thanks .lit-window canvas", 0.52, 0.5) == :green
  expect hue_at(tab, ".thanks .lit-candle canvas", 0.52, 0.5) == :red
  tab.click("Open the next letter")
  expect tab.texts(css(".origin")) == ["A collector's gift, raised on oak"]
  tab.reload()
  expect tab.texts(css(".album .seen-as"))
    == ["green", "gold", "red", "green", "blue", "red", "green", "red"]
  expect tab.texts(css(".album h3"))[3] == "The Countess Alexandra Orlova"
}

test "the tenth beetle earns a fellowship, and the letters go on" {
  set_time_limit(120s)
  tab = open_saved([collectors.request(9).example, collectors.request(10).example], delivered: 9)
  tab.click("Offer Beryl")
  expect tab.is_visible("You are a Fellow of the Society")
  tab.press("escape")
  expect tab.is_visible("Request 11")
  tab.click("Offer Lapis to the collector")
  expect tab.is_visible("Accepted with delight")
}
