import test_tabs { BrowserTab, css }
import ./game { Game }
import ./helpers { read_save, earlier_save, open_saved, saved_game }
import ./layers { Record }

const dull = Record((2, 150), (2, 150))

fn cabinet(tab: BrowserTab) -> List<Text> { tab.texts(css(".cabinet h3")) }

test "a save that says where its new letters began is believed" {
  saved = earlier_save([], delivered: 20).replace(`"next_id"`, `"first_new_letter": 16, "next_id"`)
  expect read_save(saved).old_letter_count == 16
}

test "an earlier page's moves count until this page saves, and not afterward" with test_tabs {
  set_time_limit(120s)
  tab = open_saved([dull])
  tab.store(:local, "beetles", earlier_save([dull, dull]))
  expect cabinet(tab) == ["Beryl", "Lapis"]
  latest = earlier_save([dull, dull, dull])
  tab.store(:local, "beetles", latest, is_heard: false)
  tab.click("Release Beryl")
  expect cabinet(tab) == ["Lapis", "Amber"] and tab.stored(:local, "beetles") == latest
  for later in [earlier_save([dull]), "spoiled"] {
    tab.store(:local, "beetles", later)
    expect cabinet(tab) == ["Lapis", "Amber"]
    tab.reload()
    expect cabinet(tab) == ["Lapis", "Amber"] and tab.count(css(".alert")) == 0
  }
}

test "an earlier page's game doesn't come back after Start over" with test_tabs {
  set_time_limit(120s)
  tab = open_saved([dull], delivered: 2)
  for _ in 0..2 {
    tab.click("Start over")
    tab.click("Release them all")
    tab.reload()
    expect saved_game(tab) == Game() and tab.count(css(".jewel")) == 4
  }

  tab.store(:local, "beetle-trade", "spoiled")
  tab.reload()
  expect tab.count(css(".alert")) == 1 and tab.count(css(".jewel")) == 4
}
