// Opening the page, and reading what it has saved.
import json
import test_tabs { BrowserTab, open_blank_tab }
import ../game { Game, read_save }

pub const save_key = "beetle-serials"

// The beetles are kept still, so that their frames cost nothing.
pub fn quiet_tab(browser: Str = "tab") -> BrowserTab {
  tab = open_blank_tab(browser: browser)
  tab.set_reduced_motion(true)
  tab.set_frame_rate(10)
  tab.resize(1280, 900)
  tab
}

// Opens a tab on whatever is saved, which at first is nothing.
pub fn open_page() -> BrowserTab {
  tab = quiet_tab()
  tab.visit("/")
  tab
}

pub fn open_phone() -> BrowserTab {
  tab = quiet_tab()
  tab.add_touch_screen()
  tab.resize(390, 800)
  tab.visit("/")
  tab
}

pub fn open_game(game: Game) -> BrowserTab { open_raw_save(save_key, json.encode(game)) }

// This is for a save whose key or form is the test's subject.
pub fn open_raw_save(key: Str, saved: Str) -> BrowserTab {
  tab = quiet_tab()
  tab.store(:local, key, saved)
  tab.visit("/")
  tab
}

pub fn saved_game(tab: BrowserTab) -> Game {
  read_save(tab.stored(:local, save_key) else panic("the game is saved"))
}

// Gives a game the lot that was drawn at the saved game's first move.
pub fn with_saved_lot(tab: BrowserTab, take game: Game) -> Game {
  game.draw_lot(saved_game(tab).serial.lot else panic("a move has been made"))
  game
}
