// Play in another tab, which this one hears of late or not at all.
import json
import test_tabs { BrowserTab }
import ../game { Game }
import ./opening { quiet_tab, save_key }

// Saves the game as another tab would, before this one hears of it.
pub fn save_unheard(tab: BrowserTab, game: Game) {
  tab.store(:local, save_key, json.encode(game), is_heard: false)
}

// Plays in another tab, while this one is frozen or away on another page.
pub fn play_unheard(tab: BrowserTab, steps: fn(BrowserTab)) {
  other = quiet_tab(browser: "elsewhere")
  other.store(:local, save_key, tab.stored(:local, save_key))
  other.visit("/")
  steps(other)
  tab.store(:local, save_key, other.stored(:local, save_key), is_heard: false)
  other.close()
}

// A tab hears only of a change, so the save is taken out and put back.
pub fn hear_the_news(tab: BrowserTab) {
  saved = tab.stored(:local, save_key)
  tab.store(:local, save_key, none, is_heard: false)
  tab.store(:local, save_key, saved)
}
