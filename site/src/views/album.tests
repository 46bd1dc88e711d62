import test_tabs { BrowserTab, css, wait }
import ../collectors
import ../game { Game }
import ../helpers { deliver, earlier_save, hue_at, open_saved, purse, saved_game, take_in_hand }
import ../layers { Diet, Record }

with test_tabs

test "an accepted beetle is shown off, and stays in the album under its own collector's lights" {
  set_time_limit(120s)
  tab = open_saved([collectors.request_in_new_game(3).example], delivered: 3)
  tab.double_click("Offer Beryl")
  expect tab.texts(css(".thanks .words")) == ["Beryl is green at the window, and red by candle."]
  expect hue_at(tab, ".thanks .lit-window canvas", 0.52, 0.5) == :green
  expect hue_at(tab, ".thanks .lit-candle canvas", 0.52, 0.5) == :red
  tab.click("Open the next letter")
  expect tab.texts(css(".origin")) == ["A collector's gift, raised on oak"]
  tab.reload()
  expect tab.texts(css(".album .seen-as"))
    == ["green", "gold", "red", "green", "blue", "red", "green", "red"]
  expect tab.texts(css(".album h3"))[3] == "The Countess Alexandra Orlova"
}

test "the tenth beetle earns a fellowship, and the letters go on" {
  set_time_limit(120s)
  tab = open_saved(
    [collectors.request_in_new_game(9).example, collectors.request_in_new_game(10).example],
    delivered: 9,
  )
  tab.click("Offer Beryl")
  expect tab.is_visible("You are a Fellow of the Society")
  tab.press("escape")
  expect tab.is_visible("Request 11")
  tab.click("Offer Lapis to the collector")
  expect tab.is_visible("Accepted with delight")
}

test "an entry shows the record that its beetle passes on, whatever it was raised on" {
  set_time_limit(120s)
  tab = open_saved([Record((10, 156), (10, 232))], diet: each(Diet.oak, Diet.clover))
  deliver(tab, "Beryl", 3)
  expect tab.texts(css(".album .record")) == ["10×156 · 10×232"]
}

fn wishes(tab: BrowserTab) -> List<Text> { tab.texts(css(".wishes strong")) }

fn feats(tab: BrowserTab) -> List<Text> { tab.texts(css(".album .feat")) }

test "a game from edition 1 keeps its album, letter and hint, and goes on to new letters" {
  set_time_limit(120s)
  tab = open_saved(
    [Record((8, 186), (8, 186)), collectors.request_in_new_game(13).example],
    delivered: 12,
  )
  before = feats(tab)
  expect before[10] == "Mica is violet at dusk, and orange under sodium, tilted 40°."
  expect tab.texts(css(".letter h2")) == ["A forger of rare gems"]
  expect wishes(tab) == ["Orange under sodium", "Blue at the window, tilted 50°"]
  tab.click("Inspect Lapis")
  tab.click("Hint")
  expect tab.texts(css(".hint")) == ["Breed toward the dashed spectrum, which is 8×181 · 9×193."]
  tab.click("Offer Beryl to the collector")
  forgers = "Beryl is orange under sodium, and blue at the window, tilted 50°."
  expect tab.texts(css(".thanks .words")) == [forgers]
  tab.reload()
  expect wishes(tab) == ["Black under sodium", "Red by firefly, tilted 50°"]
  tab.click("Offer Lapis to the collector")
  tab.reload()
  expect feats(tab)[..12] == before
  expect feats(tab)[12..]
    == [forgers, "Lapis is black under sodium, and red by firefly, tilted 50°."]
  expect tab.texts(css(".album h3"))[10..13]
    == ["A lighthouse keeper", "The Ambassador's astrologer", "A forger of rare gems"]
}

test "Start over leaves the old letters behind" {
  set_time_limit(120s)
  tab = open_saved([Record((8, 186), (8, 186))], delivered: 12)
  tab.click("Offer Beryl")
  tab.click("Open the next letter")
  tab.click("Start over")
  tab.click("Release them all")
  expect saved_game(tab) == Game().successor()
}

test "a tab that still has edition 1 doesn't relabel the album when it saves" {
  set_time_limit(120s)
  records = [Record((8, 186), (8, 186)), collectors.request_in_new_game(13).example]
  tab = open_saved(records, delivered: 12)
  for name in ["Beryl", "Lapis"] {
    tab.click("Offer {name} to the collector")
    tab.reload()
  }

  // That tab goes on from its own save, in which Beryl and Lapis are still in the cabinet.
  before = feats(tab)
  tab.store(:local, "beetles", earlier_save(records, delivered: 13))
  expect feats(tab) == before
  tab.reload()
  expect feats(tab) == before
}

test "the thanks for the tenth request say that the letters go on, even if it isn't the last" {
  set_time_limit(120s)
  tab = open_saved([Record((6, 162), (14, 208)), Record((10, 144), (10, 205))], delivered: 8)
  expect purse(tab) == 29
  take_in_hand(tab, 10)
  tab.click("Offer Beryl to the collector")
  expect tab.texts(css(".thanks .words + p"))[0].ends_with(
    "request 12, which has just arrived. The letters will keep coming for as long as you answer them."
  )
  tab.click("Open the next letter")
  take_in_hand(tab, 9)
  tab.click("Offer Lapis to the collector")
  expect tab.texts(css(".thanks .words + p"))[0].ends_with("request 13, which has just arrived.")
  expect purse(tab) == 35
}
