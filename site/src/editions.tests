// How the page treats the saves of its earlier editions, which save.stet lists with their keys.
import json
import test_tabs { BrowserTab, css }
import ./collectors
import ./deskless_game { deskless_save }
import ./game { Game, dull, founder_names, founders, full_game, game_with, read_save, six_larvae }
import ./layers { Record }
import ./testing/opening { open_raw_save, save_key, saved_game, with_saved_lot }
import ./testing/presses { deliver, start_over }
import ./testing/readings { album_numbers, cabinet, open_numbers, purse, wishes }

with test_tabs

// A game with this many beetles, as the edition with that key would save it.
fn save_for(key: Str, count: Size) -> Text {
  saved = deskless_save(List.filled(count, dull))
  if key == "beetles" { saved } else { json.encode(read_save(saved)) }
}

test "an earlier edition's moves count until the current one saves, and not afterward" {
  set_time_limit(120s)
  key = each("beetles", "beetle-trade", "beetle-meals")
  tab = open_raw_save("beetles", deskless_save([dull]))
  tab.store(:local, key, save_for(key, 2))
  expect cabinet(tab) == ["Beryl", "Lapis"]
  latest = save_for(key, 3)
  tab.store(:local, key, latest, is_heard: false)
  tab.click("Release Beryl")
  expect cabinet(tab) == ["Lapis", "Amber"] and tab.stored(:local, key) == latest
  for later in [save_for(key, 1), "spoiled"] {
    tab.store(:local, key, later)
    expect cabinet(tab) == ["Lapis", "Amber"]
    tab.reload()
    expect cabinet(tab) == ["Lapis", "Amber"] and tab.count(css(".alert")) == 0
  }
}

test "an earlier edition's game doesn't come back after Start over" {
  set_time_limit(120s)
  tab = open_raw_save(
    each("beetles", "beetle-trade", "beetle-meals"),
    deskless_save([dull], delivered: 2),
  )
  for new_game in [Game().successor(), Game().successor().successor()] {
    start_over(tab)
    tab.reload()
    expect saved_game(tab) == new_game and tab.count(css(".jewel")) == 4
  }

  tab.store(:local, save_key, "spoiled")
  tab.reload()
  expect tab.count(css(".alert")) == 1 and tab.count(css(".jewel")) == 4
}

test "each earlier edition still has the last word over those before it" {
  set_time_limit(120s)
  (older, newer) =
    each(("beetles", "beetle-trade"), ("beetles", "beetle-meals"), ("beetle-trade", "beetle-meals"))
  tab = open_raw_save(newer, save_for(newer, 2))
  for first in [save_for(older, 1), "spoiled"] {
    tab.store(:local, older, first)
    tab.reload()
    expect cabinet(tab) == ["Beryl", "Lapis"] and tab.count(css(".alert")) == 0
  }

  tab.store(:local, older, save_for(older, 1))
  tab.store(:local, newer, "spoiled")
  tab.reload()
  expect tab.count(css(".alert")) == 1 and tab.count(css(".jewel")) == 4
}

test "a save from edition 3 opens with all that it has" {
  set_time_limit(120s)
  saved = """
    \{"stet_version": 2, "cabinet": [\{"id": 0, "record": R, "diet": "fig"}], "young": [],
    "larvae": \{"mother": 0, "father": 1, "records": [R, R]}, "has_loupe": true,
    "album": [\{"number": 2, "beetle": \{"id": 1, "record": R}}], "desk": [0, 1, 3],
    "spent": 5, "broods": 7, "next_id": 2, "old_letter_count": 0}
    """
  tab = open_raw_save("beetle-trade", saved.replace("R", json.encode(dull)))
  expect cabinet(tab) == ["Beryl"] and purse(tab) == 3 and tab.is_visible("7 broods raised")
  expect tab.count(css(".forecast")) == 4 and tab.is_visible("Request 3")
  tab.click("Release Beryl")
  tab.click("Undo")
  expect saved_game(tab) == with_saved_lot(tab, read_save(saved.replace("R", json.encode(dull))))
}

// Edition 4 wrote this, just after the six larvae ate fern.
const edition_4_save: Str = embed "edition_4_save.json"

test "a save from edition 4 opens with its meal, and its releases can be undone" {
  set_time_limit(120s)
  tab = open_raw_save("beetle-meals", edition_4_save)
  expect tab.count(css(".nursery .jewel")) == 6 and purse(tab) == 5
  tab.click("Release Opal")
  tab.click("Undo")
  expect saved_game(tab) == with_saved_lot(tab, read_save(edition_4_save))
  tab.click("Take back the meal")
  expect purse(tab) == 4
    and saved_game(tab).larvae == six_larvae
    and tab.count(css(".larvae li")) == 6
}

test "a key that held a save as the page loaded shuts out older ones, even if it's cleared" {
  set_time_limit(120s)
  newer = each("beetle-trade", "beetle-meals", save_key)
  tab = open_raw_save("beetles", save_for("beetles", 1))
  tab.store(:local, newer, save_for(newer, 2))
  expect cabinet(tab) == ["Beryl", "Lapis"]
  tab.reload()
  tab.store(:local, newer, none)
  expect cabinet(tab) == founder_names
  tab.reload()
  expect cabinet(tab) == ["Beryl"]
}

test "a tab that still has edition 4 can't bring its beetle back either" {
  set_time_limit(120s)
  tab = open_raw_save("beetle-meals", json.encode(full_game()))
  start_over(tab)
  tab.click("Catch a wild one")
  tab.click("Release Jasper")

  // That tab would add its Jasper to whatever was under its key.
  with_jasper = game_with(cabinet: founders + [full_game().cabinet[4].record])
  tab.store(:local, "beetle-meals", json.encode(with_jasper))
  expect cabinet(tab) == founder_names
  tab.reload()
  expect cabinet(tab) == founder_names
}

fn feats(tab: BrowserTab) -> List<Text> { tab.texts(css(".album .feat")) }

test "a game from edition 1 keeps its album, letter and hint, and goes on to new letters" {
  set_time_limit(120s)
  records = [Record((8, 186), (8, 186)), collectors.request_in_new_game(13).example]
  tab = open_raw_save("beetles", deskless_save(records, delivered: 12))
  before = feats(tab)
  expect before[10] == "Mica is violet at dusk, and orange under sodium, tilted 40°."
  expect tab.texts(css(".letter h2")) == ["A forger of rare gems"]
  expect wishes(tab) == ["Orange under sodium", "Blue at the window, tilted 50°"]
  tab.click("Inspect Lapis")
  tab.click("Hint")
  expect tab.texts(css(".hint")) == ["Breed toward the dashed spectrum, which is 8×181 · 9×193."]
  tab.click("Offer Beryl to the collector")
  forgers = "Beryl is orange under sodium, and blue at the window, tilted 50°."
  expect tab.texts(css(".thanks .words")) == [forgers]
  tab.reload()
  expect wishes(tab) == ["Black under sodium", "Red by firefly, tilted 50°"]
  tab.click("Offer Lapis to the collector")
  tab.reload()
  expect feats(tab)[..12] == before
  expect feats(tab)[12..]
    == [forgers, "Lapis is black under sodium, and red by firefly, tilted 50°."]
  expect tab.texts(css(".album h3"))[10..13]
    == ["A lighthouse keeper", "The Ambassador's astrologer", "A forger of rare gems"]
}

test "Start over leaves the old letters behind" {
  set_time_limit(120s)
  tab = open_raw_save("beetles", deskless_save([Record((8, 186), (8, 186))], delivered: 12))
  tab.click("Offer Beryl")
  tab.click("Open the next letter")
  start_over(tab)
  expect saved_game(tab) == Game().successor()
}

test "a tab that still has edition 1 doesn't relabel the album when it saves" {
  set_time_limit(120s)
  records = [Record((8, 186), (8, 186)), collectors.request_in_new_game(13).example]
  tab = open_raw_save("beetles", deskless_save(records, delivered: 12))
  for name in ["Beryl", "Lapis"] {
    tab.click("Offer {name} to the collector")
    tab.reload()
  }

  // That tab goes on from its own save, in which Beryl and Lapis are still in the cabinet.
  before = feats(tab)
  tab.store(:local, "beetles", deskless_save(records, delivered: 13))
  expect feats(tab) == before
  tab.reload()
  expect feats(tab) == before
}

const forgers_desk: List<Text> = [
  "orange under sodium", "blue at the window, tilted 50°",
  "black under sodium", "red by firefly, tilted 50°",
  "rose by candle", "violet at dusk, tilted 50°",
]

fn expect_fifteenth_answered(tab: BrowserTab) {
  expect open_numbers(tab) == [13, 14, 16] and tab.texts(css(".wish"))[..4] == forgers_desk[..4]
  expect album_numbers(tab)[11..] == ["Request 12", "Request 15"] and purse(tab) == 50
  expect tab.is_visible("Beryl is rose by candle, and violet at dusk, tilted 50°.")
}

test "a save from edition 1 keeps its old letter beside the new ones, until Start over" {
  set_time_limit(120s)
  rosy = Record((12, 150), (3, 244))
  tab = open_raw_save("beetles", deskless_save([rosy], delivered: 12))
  expect open_numbers(tab) == [13, 14, 15] and tab.texts(css(".wish")) == forgers_desk
  expect purse(tab) == 45
  deliver(tab, "Beryl", 15)
  expect_fifteenth_answered(tab)
  tab.store(:local, "beetles", deskless_save([rosy, dull], delivered: 12))
  expect_fifteenth_answered(tab)
  tab.reload()
  expect_fifteenth_answered(tab)
  start_over(tab)
  tab.reload()
  expect open_numbers(tab) == [1, 2, 3] and album_numbers(tab).is_empty() and purse(tab) == 5
}
