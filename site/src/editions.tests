// How the page treats the saves of its earlier editions, which save.stet lists with their keys.
import json
import test_tabs { BrowserTab, css }
import ./game { Game }
import ./helpers {
  brood, earlier_save, open_json, open_saved, purse, read_save, save_key, saved_game,
  with_saved_lot,
}
import ./layers { Record }

const dull = Record((2, 150), (2, 150))

fn cabinet(tab: BrowserTab) -> List<Text> { tab.texts(css(".cabinet h3")) }

test "a save that says where its new letters began is believed" {
  saved = earlier_save([], delivered: 20).replace(`"next_id"`, `"first_new_letter": 16, "next_id"`)
  expect read_save(saved).old_letter_count == 16
}

// A game with this many beetles, as the edition with that key would save it.
fn save_for(key: Str, count: Size) -> Text {
  saved = earlier_save(List.filled(count, dull))
  if key == "beetles" { saved } else { json.encode(read_save(saved)) }
}

test "an earlier edition's moves count until the current one saves, and not afterward"
    with test_tabs {
  set_time_limit(120s)
  key = each("beetles", "beetle-trade", "beetle-meals")
  tab = open_saved([dull])
  tab.store(:local, key, save_for(key, 2))
  expect cabinet(tab) == ["Beryl", "Lapis"]
  latest = save_for(key, 3)
  tab.store(:local, key, latest, is_heard: false)
  tab.click("Release Beryl")
  expect cabinet(tab) == ["Lapis", "Amber"] and tab.stored(:local, key) == latest
  for later in [save_for(key, 1), "spoiled"] {
    tab.store(:local, key, later)
    expect cabinet(tab) == ["Lapis", "Amber"]
    tab.reload()
    expect cabinet(tab) == ["Lapis", "Amber"] and tab.count(css(".alert")) == 0
  }
}

test "an earlier edition's game doesn't come back after Start over" with test_tabs {
  set_time_limit(120s)
  tab = open_json(
    each("beetles", "beetle-trade", "beetle-meals"),
    earlier_save([dull], delivered: 2),
  )
  for new_game in [Game().successor(), Game().successor().successor()] {
    tab.click("Start over")
    tab.click("Release them all")
    tab.reload()
    expect saved_game(tab) == new_game and tab.count(css(".jewel")) == 4
  }

  tab.store(:local, save_key, "spoiled")
  tab.reload()
  expect tab.count(css(".alert")) == 1 and tab.count(css(".jewel")) == 4
}

test "each earlier edition still has the last word over those before it" with test_tabs {
  set_time_limit(120s)
  (older, newer) =
    each(("beetles", "beetle-trade"), ("beetles", "beetle-meals"), ("beetle-trade", "beetle-meals"))
  tab = open_json(newer, save_for(newer, 2))
  for first in [save_for(older, 1), "spoiled"] {
    tab.store(:local, older, first)
    tab.reload()
    expect cabinet(tab) == ["Beryl", "Lapis"] and tab.count(css(".alert")) == 0
  }

  tab.store(:local, older, save_for(older, 1))
  tab.store(:local, newer, "spoiled")
  tab.reload()
  expect tab.count(css(".alert")) == 1 and tab.count(css(".jewel")) == 4
}

test "a save from edition 3 opens with all that it has" with test_tabs {
  set_time_limit(120s)
  saved = """
    \{"stet_version": 2, "cabinet": [\{"id": 0, "record": R, "diet": "fig"}], "young": [],
    "larvae": \{"mother": 0, "father": 1, "records": [R, R]}, "has_loupe": true,
    "album": [\{"number": 2, "beetle": \{"id": 1, "record": R}}], "desk": [0, 1, 3],
    "spent": 5, "broods": 7, "next_id": 2, "old_letter_count": 0}
    """
  tab = open_json("beetle-trade", saved.replace("R", json.encode(dull)))
  expect cabinet(tab) == ["Beryl"] and purse(tab) == 3 and tab.is_visible("7 broods raised")
  expect tab.count(css(".forecast")) == 4 and tab.is_visible("Request 3")
  tab.click("Release Beryl")
  tab.click("Undo")
  expect saved_game(tab) == with_saved_lot(tab, read_save(saved.replace("R", json.encode(dull))))
}

// Edition 4 wrote this, just after the six larvae ate fern.
const after_fern: Str = embed "after_fern.json"

test "a save from edition 4 opens with its meal, and its releases can be undone" with test_tabs {
  set_time_limit(120s)
  tab = open_json("beetle-meals", after_fern)
  expect tab.count(css(".nursery .jewel")) == 6 and purse(tab) == 5
  tab.click("Release Opal")
  tab.click("Undo")
  expect saved_game(tab) == with_saved_lot(tab, read_save(after_fern))
  tab.click("Take back the meal")
  expect purse(tab) == 4 and saved_game(tab).larvae == brood and tab.count(css(".larvae li")) == 6
}

test "a key that held a save as the page loaded shuts out older ones, even if it's cleared"
    with test_tabs {
  set_time_limit(120s)
  newer = each("beetle-trade", "beetle-meals", save_key)
  tab = open_json("beetles", save_for("beetles", 1))
  tab.store(:local, newer, save_for(newer, 2))
  expect cabinet(tab) == ["Beryl", "Lapis"]
  tab.reload()
  tab.store(:local, newer, none)
  expect cabinet(tab) == ["Beryl", "Lapis", "Amber", "Opal"]
  tab.reload()
  expect cabinet(tab) == ["Beryl"]
}
