import test_tabs { BrowserTab, css, wait }
import ./testing/canvases { Canvas }
import ./testing/opening { open_page, save_key }
import ./testing/presses { lay_eggs, raise_brood, start_over }
import ./testing/readings { status }

with test_tabs

test "the example in README.md runs as shown" {
  set_time_limit(120s)
  tab = open_page()
  expect tab.texts(css(".judgment")) == ["Yes, Beryl is green.", "No, Beryl is orange."]
  tab.click("Hint")
  expect tab.is_visible("Breed toward the dashed spectrum, which is 9×164 · 9×188.")
  tab.click("Pair Beryl")
  tab.click("Pair Amber")
  expect status(tab) == "Beryl and Amber are paired."
  tab.click("Lay eggs")
  expect status(tab) == "The larvae of Beryl and Amber are hungry."
  tab.click("Feed")
  wait(1.3s)
  expect tab.is_visible("Child of Beryl and Amber, raised on oak")
  expect tab.count(css(".nursery .jewel")) == 6
}

test "the game outlasts a reload, and starts over only when that's confirmed" {
  set_time_limit(120s)
  tab = open_page()
  raise_brood(tab, "Beryl", "Amber")
  tab.reload()
  tab.click("Start over")
  tab.click("Cancel")
  expect tab.is_visible("1 brood raised") and tab.count(css(".jewel")) == 10
  tab.click("Pair Opal")
  tab.click("Release Lapis")
  expect tab.is_visible("Undo")
  start_over(tab)
  expect tab.texts(css(".jewel h3")) == ["Beryl", "Lapis", "Amber", "Opal"]
  expect tab.is_visible("0 broods raised") and not tab.is_visible("Undo")
  expect tab.is_visible("Press Pair on two beetles to breed them.")
}

test "a save that can't be read is reported, and a new game is offered" {
  set_time_limit(120s)
  tab = open_page()
  expect tab.count(css(".alert")) == 0
  tab.store(:local, each("beetles", "beetle-trade", "beetle-meals", save_key), `{"cabinet": 7}`)
  tab.reload()
  expect tab.count(css(".alert")) == 1 and tab.count(css(".jewel")) == 4
}

test "the page and its guide fit a phone" {
  set_time_limit(120s)
  tab = open_page()
  tab.resize(360, 740)
  lay_eggs(tab, "Beryl", "Amber")
  expect not tab.overflows_horizontally(css("html"))
  tab.click("Field guide")
  expect tab.is_visible("Color without pigment") and tab.bounding_box(css(".guide")).width <= 360.0
  expect tab.has_text(
    css(".guide"),
    "1 to 10 pay 3, 11 to 20 pay 5, 21 to 30 pay 7, and later ones 9.",
  )
  expect tab.has_text(css(".guide"), "Taking back a meal costs 1,")
  tab.click("Back to the beetles")
  expect not tab.is_visible("Color without pigment")
}

// The opacity along a line that crosses the right antenna.
fn antenna(tab: BrowserTab) -> List<Int> {
  wait(500ms)
  canvas = Canvas(tab, "[aria-label='Left stage'] .specimen")
  List.filled_by(30, i => canvas.opacity(0.52 + F64(i) / 200.0, 0.1))
}

test "the beetles move, unless the player has asked for less motion" {
  set_time_limit(120s)
  tab = open_page()
  resting = antenna(tab)
  expect antenna(tab) == resting
  tab.set_reduced_motion(false)
  expect antenna(tab) != resting
}

test "random use never breaks the page" {
  set_time_limit(120s)
  open_page().run_random_steps(40)
}
