import test_tabs { BrowserTab, css, wait }
import ../helpers { lay_eggs, open_game, open_saved, raise_brood }
import ../layers { Diet, Record }

with test_tabs

fn status(tab: BrowserTab) -> Text { tab.texts(css(".nursery [role=status]")).join("") }

test "eggs need two beetles, and a third choice replaces the first" {
  set_time_limit(120s)
  tab = open_game()
  tab.click("Pair Beryl")
  expect status(tab) == "Choose a mate for Beryl." and tab.is_disabled("Lay eggs")
  tab.click("Pair Lapis")
  tab.click("Pair Opal")
  expect status(tab) == "Lapis and Opal are paired." and not tab.is_disabled("Lay eggs")
  tab.click("Pair Opal")
  expect status(tab) == "Choose a mate for Lapis." and tab.is_disabled("Lay eggs")
}

test "a diet stretches the shell as the nursery said it would, and leaves the records alone" {
  set_time_limit(120s)
  tab = open_game()
  lay_eggs(tab, "Beryl", "Opal")
  records = tab.texts(css(".larvae .record"))
  (count, thickness) = records[0].cut(' ').0.cut_text("×")
  inherited = thickness?.to_int() else panic("a record has a thickness")
  grown = (F64(inherited) * 1.04).to_fixed(1)
  peak = (F64(inherited) * 3.12).to_fixed(0)
  expect tab.texts(css(".diets [aria-pressed]"))
    == ["Lichen −4%", "Fern −2%", "Oak +0%", "Clover +2%", "Fig +4%"]
  tab.click("Fig +4%")
  expect tab.texts(css(".peaks"))[0].starts_with("{peak} · ")
  inner =
    records[0].cut_last(' ').1?.cut_text("×").1?.to_int() else panic("a record has two stacks")
  expect tab.texts(css(".peaks"))[0].ends_with(" · {(F64(inner) * 3.12).to_fixed(0)} nm")
  tab.click("Feed")
  wait(1.3s)
  expect tab.texts(css(".nursery .jewel .record")) == records
  expect tab.texts(css(".origin")) == ["Child of Beryl and Opal, raised on fig"]
  expect tab.texts(css(".inherited"))[0] == "Passes on {count} layers of {inherited} nm"
  expect tab.texts(css(".grown"))[0] == "Grown to {grown} nm, reflecting {peak} nm"
}

// These parents grew to 240 or 260 nm, and larvae that took after that would lie around it.
test "larvae take after their parents' records, and not after their stretched shells" {
  set_time_limit(120s)
  tab = open_saved(List.filled(2, Record((9, 250), (9, 250))), diet: each(Diet.lichen, Diet.fig))
  lay_eggs(tab, "Beryl", "Lapis")
  records = tab.texts(css(".larvae .record"))
  expect records.size == 6
  for record in records {
    for stack in record.split_text(" · ") {
      expect stack.cut_text("×").1?.to_int() is some(242..=258)
    }
  }
}

test "a meal that's cut off by a reload leaves the same larvae, and a second press adds no brood" {
  set_time_limit(120s)
  tab = open_game()
  lay_eggs(tab, "Beryl", "Opal")
  records = tab.texts(css(".larvae .record"))
  tab.click("Feed")
  tab.reload()
  expect tab.texts(css(".larvae .record")) == records
  tab.double_click("Feed")
  wait(2.5s)
  expect tab.count(css(".nursery .jewel")) == 6 and tab.count(css(".toast")) == 0
}

test "the same pair has a different brood the next time" {
  set_time_limit(120s)
  tab = open_game()
  raise_brood(tab, "Beryl", "Opal")
  first = tab.texts(css(".nursery .record"))
  raise_brood(tab, "Beryl", "Opal")
  expect tab.is_visible("2 broods raised") and tab.texts(css(".nursery .record")) != first
}

test "the young that are kept or paired move to the cabinet" {
  set_time_limit(120s)
  tab = open_game()
  raise_brood(tab, "Beryl", "Opal")
  tab.click("Keep Onyx")
  lay_eggs(tab, "Jasper", "Lapis")
  expect tab.texts(css(".jewel h3")) == ["Beryl", "Lapis", "Amber", "Opal", "Onyx", "Jasper"]
}

test "two tabs that feed the same larvae at once raise one brood" {
  set_time_limit(120s)
  tab = open_game()
  lay_eggs(tab, "Beryl", "Opal")
  other = open_game()
  other.click("Lichen −4%")
  tab.click("Feed")
  other.click("Feed")
  wait(1.5s)
  expect tab.count(css(".nursery .jewel")) == 6
  expect other.texts(css(".jewel")) == tab.texts(css(".jewel"))
}

test "a meal that another tab got in ahead of isn't given to the next brood" {
  set_time_limit(120s)
  tab = open_game()
  lay_eggs(tab, "Beryl", "Opal")
  other = open_game()
  other.click("Feed")
  wait(1s)
  tab.click("Fig +4%")
  tab.click("Feed")
  wait(300ms)
  lay_eggs(other, "Lapis", "Amber")
  wait(2s)
  expect status(tab) == "The larvae of Lapis and Amber are hungry."
  expect tab.is_visible("Those larvae have already been fed.")
}
