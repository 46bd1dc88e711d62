// The runs of presses that many tests make.
import test_tabs { BrowserTab, css, wait }

pub const buy_loupe = "Buy the loupe for 2 guineas"

pub fn start_over(tab: BrowserTab) {
  tab.click("Start over")
  tab.click("Release them all")
}

// Leaves this beetle of a full cabinet waiting at Bring back.
pub fn undo_too_late(tab: BrowserTab, name: Str) {
  tab.click("Release {name}")
  tab.click("Catch a wild one")
  tab.click("Undo")
}

// Requests are numbered here as the page shows them, from 1.
pub fn take_in_hand(tab: BrowserTab, number: Int) {
  tab.click(css(".desk .request-number", text: "No. {number}"))
}

// Offers a winner, and puts the thanks away.
pub fn deliver(tab: BrowserTab, name: Str, number: Int) {
  take_in_hand(tab, number)
  tab.click("Offer {name} to the collector")
  tab.click("Open the next letter")
}

pub fn lay_eggs(tab: BrowserTab, mother: Str, father: Str) {
  tab.click("Pair {mother}")
  tab.click("Pair {father}")
  tab.click("Lay eggs")
}

pub fn raise_brood(tab: BrowserTab, mother: Str, father: Str) {
  lay_eggs(tab, mother, father)
  tab.click("Feed")
  wait(1.3s)
}
