import test_tabs { BrowserTab, css }
import ../game { for_milliner, game_with }
import ../lamps { Light }
import ../layers { Record }
import ../sight
import ../testing/canvases { Canvas, hue_at, plotted }
import ../testing/opening { open_game, open_page, saved_game }
import ../testing/other_tabs { save_unheard }
import ../testing/presses { take_in_hand }
import ../testing/readings { cabinet, wishes }

with test_tabs

const just_right = "Just right. The collector will keep it, and send you another."

test "the Countess refuses a beetle that's right under one light, and keeps one that's right under both" {
  set_time_limit(120s)
  (green, red) = (Record((8, 175), (8, 175)), Record((8, 216), (8, 216)))
  tab = open_game(game_with(cabinet: [green, red, Record((12, 166), (14, 220))], answered: 3))
  expect wishes(tab) == ["Green at the window", "Red by candle"]
  expect tab.texts(css(".judgment")) == ["Yes, Beryl is green.", "No, Beryl is green."]
  expect not tab.is_visible(just_right)
  tab.click("Offer Beryl")
  expect tab.is_visible("The collector hands it back. It has to be right under both lights.")
  tab.click("Inspect Lapis")
  expect tab.texts(css(".judgment")) == ["No, Lapis is red.", "Yes, Lapis is red."]
  expect not tab.is_visible(just_right)
  tab.click("Offer Lapis")
  expect tab.is_visible("Request 4 of 10") and tab.count(css(".jewel .primary")) == 1
  tab.click("Offer Amber to the collector")
  expect tab.is_visible("Request 5 of 10")
  expect cabinet(tab) == ["Beryl", "Lapis", "Peridot"]
}

test "a collector looks under the named lights, however the bench is set" {
  set_time_limit(120s)
  tab = open_page()
  tab.click("Right lamp: Firefly")
  expect tab.texts(css(".verdict strong")) == ["green", "gold"]
  expect tab.texts(css(".judgment")) == ["Yes, Beryl is green.", "No, Beryl is orange."]
  tab.click("Offer Beryl")
  expect tab.is_visible("Request 1 of 10")
}

test "the next request sets the bench to its own lights" {
  set_time_limit(120s)
  tab = open_game(game_with(cabinet: [for_milliner]))
  tab.click("Left lamp: Dusk")
  expect tab.is_visible(just_right)
  tab.click("Offer Beryl")
  verdicts = tab.texts(css(".verdict"))
  expect verdicts[0].ends_with("at the window")
    and verdicts[1].ends_with("at the window, tilted 50°")
}

test "the wheel is solid where the wanted hue is, and at the beetle's own color" {
  set_time_limit(120s)
  tab = open_game(game_with(cabinet: [Record((8, 216), (8, 216))]))
  wheel = ".wishes li:last-child .wheel"
  expect hue_at(tab, wheel, 0.65, 0.24) == :gold
  expect hue_at(tab, wheel, 0.35, 0.24) == none
  expect hue_at(tab, wheel, 0.92, 0.5) == :red
}

test "each wheel's dot has just the color that's judged under its own light" {
  set_time_limit(120s)
  tab = open_page()
  beryl = Record((10, 172), (7, 208)).grow(:oak)

  // At the window Beryl is at 84° and four fifths of the way out, and by candle at 32° on the
  // rim.
  expect Canvas(tab, ".wishes li:first-child .wheel").pixel(68, 24)
    == sight.color(beryl, Light { lamp: :window })
  expect Canvas(tab, ".wishes li:last-child .wheel").pixel(110, 35)
    == sight.color(beryl, Light { lamp: :candle })
}

// The first hint's hump comes down between 570 and 620 nm, where Lapis reflects next to nothing.
fn shows_dashes(tab: BrowserTab) -> Bool {
  plot = Canvas(tab, "[aria-label='Left stage'] .plot")
  for nanometers in 570..620 by 2 {
    for share in [0.2, 0.24, 0.28] {
      if plot.opacity(F64(nanometers - 380) / 400.0, 1.0 - share) > 0 { return true }
    }
  }

  false
}

test "a hint is written and drawn, and isn't left on for the next request" {
  set_time_limit(120s)
  tab = open_game(game_with(cabinet: [for_milliner, Record((9, 157), (5, 150))]))
  tab.click("Inspect Lapis")
  expect not shows_dashes(tab)
  tab.click("Hint")
  expect tab.texts(css(".hint")) == ["Breed toward the dashed spectrum, which is 9×164 · 9×188."]
  expect shows_dashes(tab)
  tab.click("Offer Beryl to the collector")
  expect tab.count(css(".hint")) == 0
}

test "every drawing and judgment is of the shell as it grew, and not of the record" {
  set_time_limit(120s)

  // On oak this would peak at 600 nm and be orange, but fig moves that to 624.
  tab = open_game(game_with(cabinet: [Record((8, 200), (8, 200))], diet: :fig, answered: 1))
  expect tab.texts(css(".verdict strong")) == ["red", "green"]
  expect tab.texts(css(".cabinet .seen-as")) == ["red", "green"]
  expect tab.texts(css(".judgment")) == ["Yes, Beryl is red.", "Yes, Beryl is green."]
  for place in [".cabinet", "[aria-label='Left stage']"] {
    expect hue_at(tab, "{place} [aria-label='Beryl at the window']", 0.515, 0.5) == :red
    expect plotted(tab, "{place} .plot", 640.0, 0.6) == :red
    expect plotted(tab, "{place} .plot", 580.0, 0.6) == none
  }

  tab.click("Offer Beryl to the collector")
  expect tab.is_visible("Request 3 of 10")
}

test "a beetle isn't accepted for a letter that this tab hasn't shown yet" {
  set_time_limit(120s)
  tab = open_game(game_with(cabinet: [Record((10, 208), (10, 216)), for_milliner]))
  var elsewhere = saved_game(tab)
  _ = elsewhere.offer(1, elsewhere.letters()[0])
  save_unheard(tab, elsewhere)
  expect tab.is_visible("Request 1 of 10")
  tab.click("Offer Beryl")
  expect saved_game(tab) == elsewhere
  expect tab.is_visible("That letter is no longer open. Read the new one first.")
  expect tab.is_visible("Request 2 of 10")
}

fn hint(tab: BrowserTab) -> List<Text> { tab.texts(css(".hint")) }

test "a hint stays with its own letter, until another's is asked for" {
  set_time_limit(120s)
  tab = open_page()
  tab.click("Hint")
  take_in_hand(tab, 3)
  expect hint(tab).is_empty()
  take_in_hand(tab, 1)
  expect hint(tab) == ["Breed toward the dashed spectrum, which is 9×164 · 9×188."]
  take_in_hand(tab, 3)
  tab.click("Hint")
  expect hint(tab) == ["Breed toward the dashed spectrum, which is 10×156 · 10×232."]
  take_in_hand(tab, 1)
  expect hint(tab).is_empty()
}

test "with a bare bench, the letter has its wishes and Hint, and judges nothing" {
  set_time_limit(120s)
  tab = open_page()
  for name in ["Beryl", "Lapis", "Amber", "Opal"] { tab.click("Release {name}") }
  expect wishes(tab) == ["Green at the window", "Gold by candle"]
  expect tab.texts(css(".letter button")) == ["Hint"] and tab.count(css(".wheel, .judgment")) == 0
  tab.click("Undo")
  expect tab.texts(css(".bench h2")) == ["Opal"] and tab.count(css(".wheel")) == 2
  expect tab.texts(css(".judgment")) == ["No, Opal is blue.", "No, Opal is green."]
  expect tab.texts(css(".letter button")) == ["Hint", "Offer Opal"]
}
