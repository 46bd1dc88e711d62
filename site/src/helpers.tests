import json
import test_tabs { BrowserTab, css, open_blank_tab, wait }
import ./drawing/sheen { Sheen }
import ./game { Game, read_save }
import ./hues { Color, Hue }

pub const save_key = "beetle-serials"

// The beetles are kept still, so that their frames cost nothing.
fn quiet_tab(browser: Str = "tab") -> BrowserTab {
  tab = open_blank_tab(browser: browser)
  tab.set_reduced_motion(true)
  tab.set_frame_rate(10)
  tab.resize(1280, 900)
  tab
}

// Opens another tab on whatever is saved, which at first is nothing.
pub fn open_page() -> BrowserTab {
  tab = quiet_tab()
  tab.visit("/")
  tab
}

pub fn open_phone() -> BrowserTab {
  tab = quiet_tab()
  tab.add_touch_screen()
  tab.resize(390, 800)
  tab.visit("/")
  tab
}

// Which of the six in a list, counting from 1, have this in them.
pub fn places_with(tab: BrowserTab, list: Str, part: Str) -> List<Int> {
  [1, 2, 3, 4, 5, 6].filter(place => tab.count(css("{list} > li:nth-child({place}) {part}")) > 0)
}

pub fn open_game(game: Game) -> BrowserTab { open_raw_save(save_key, json.encode(game)) }

// This is for a save whose key or form is the test's subject.
pub fn open_raw_save(key: Str, saved: Str) -> BrowserTab {
  tab = quiet_tab()
  tab.store(:local, key, saved)
  tab.visit("/")
  tab
}

pub fn saved_game(tab: BrowserTab) -> Game {
  read_save(tab.stored(:local, save_key) else panic("the game is saved"))
}

// Gives a game the lot that was drawn at the saved game's first move.
pub fn with_saved_lot(tab: BrowserTab, take game: Game) -> Game {
  game.draw_lot(saved_game(tab).serial.lot else panic("a move has been made"))
  game
}

// Saves the game as another tab would, before this one hears of it.
pub fn save_unheard(tab: BrowserTab, game: Game) {
  tab.store(:local, save_key, json.encode(game), is_heard: false)
}

// Plays in another tab, while this one is frozen or away on another page.
pub fn play_unheard(tab: BrowserTab, steps: fn(BrowserTab)) {
  other = quiet_tab(browser: "elsewhere")
  other.store(:local, save_key, tab.stored(:local, save_key))
  other.visit("/")
  steps(other)
  tab.store(:local, save_key, other.stored(:local, save_key), is_heard: false)
  other.close()
}

// A tab hears only of a change, so the save is taken out and put back.
pub fn hear_the_news(tab: BrowserTab) {
  saved = tab.stored(:local, save_key)
  tab.store(:local, save_key, none, is_heard: false)
  tab.store(:local, save_key, saved)
}

pub fn start_over(tab: BrowserTab) {
  tab.click("Start over")
  tab.click("Release them all")
}

// Leaves this beetle of a full cabinet waiting at Bring back.
pub fn undo_too_late(tab: BrowserTab, name: Str) {
  tab.click("Release {name}")
  tab.click("Catch a wild one")
  tab.click("Undo")
}

// A canvas that's read by its own pixels, whatever size it's shown at.
pub type Canvas {
  tab: BrowserTab,
  target: Text,
  pub readonly width: Size,
  pub readonly height: Size,
}

pub fn Canvas.new(tab: BrowserTab, selector: Str) -> Canvas {
  target = css(selector)
  width = tab.attribute(target, "width")?.to_int() else panic("a canvas has a width")
  height = tab.attribute(target, "height")?.to_int() else panic("a canvas has a height")
  Canvas { tab, target, width, height }
}

// This is none unless the pixel is solid.
pub fn Canvas.pixel(self, column: Int, row: Int) -> Color? {
  box = @tab.bounding_box(@target)
  x = (F64(column) + 0.5) * box.width / F64(@width)
  y = (F64(row) + 0.5) * box.height / F64(@height)
  found = @tab.color_at(@target, x, y)
  if found.a < 255 { return none }
  Color { red: u8(found.r), green: u8(found.g), blue: u8(found.b) }
}

// The hue at a point on a canvas, given as shares of its width and height. It's none if that's
// bare.
pub fn hue_at(tab: BrowserTab, canvas: Str, across: F64, down: F64) -> Hue? {
  wait(1.5s)  // The beetles are painted a frame apart.
  box = tab.bounding_box(css(canvas))
  pixel = tab.color_at(css(canvas), across * box.width, down * box.height)
  if pixel.a < 128 { return none }
  Color { red: u8(pixel.r), green: u8(pixel.g), blue: u8(pixel.b) }.hue()
}

// The hue of a spectrum's plot at a wavelength, and at a share of the light that's reflected.
pub fn plotted(tab: BrowserTab, plot: Str, nanometers: F64, share: F64) -> Hue? {
  hue_at(tab, plot, (nanometers - 380.0) / 400.0, 1.0 - share)
}

// Requests are numbered here as the page shows them, from 1.
pub fn take_in_hand(tab: BrowserTab, number: Int) {
  tab.click(css(".desk .request-number", text: "No. {number}"))
}

pub fn open_numbers(tab: BrowserTab) -> List<Int> {
  tab.texts(css(".desk .request-number")).filter_map(text => text.strip_prefix("No. ")?.to_int())
}

pub fn purse(tab: BrowserTab) -> Int? {
  tab.texts(css(".purse"))[0].strip_prefix("Purse: ")?.cut(' ').0.to_int()
}

// Offers a winner, and puts the thanks away.
pub fn deliver(tab: BrowserTab, name: Str, number: Int) {
  take_in_hand(tab, number)
  tab.click("Offer {name} to the collector")
  tab.click("Open the next letter")
}

pub fn lay_eggs(tab: BrowserTab, mother: Str, father: Str) {
  tab.click("Pair {mother}")
  tab.click("Pair {father}")
  tab.click("Lay eggs")
}

pub fn raise_brood(tab: BrowserTab, mother: Str, father: Str) {
  lay_eggs(tab, mother, father)
  tab.click("Feed")
  wait(1.3s)
}

// A color's offset from gray. Scaling the color or adding white changes only the offset's length.
fn tint(color: Color) -> (F64, F64) {
  (red, green, blue) = (F64(color.red), F64(color.green), F64(color.blue))
  (red - (green + blue) / 2.0, (green - blue) * F64(0.75).sqrt())
}

// Whether `drawn` has just the hue of `color`, but for rounding. Each time that the channels are
// rounded, the offset can move by 1.
pub fn is_shade_of(drawn: Color, color: Color, roundings: Int = 1) -> Bool {
  ((x, y), (toward_x, toward_y)) = (tint(drawn), tint(color))
  scale = max(0.0, x * toward_x + y * toward_y) / max(1e-9, toward_x.hypot(toward_y).powi(2))
  (x - scale * toward_x).hypot(y - scale * toward_y) <= F64(roundings)
}

// Whether `drawn` has the hue of the shell at some angle in this range of degrees.
pub fn is_shade_between(drawn: Color, sheen: Sheen, from: F64, to: F64) -> Bool {
  // A coarse search is usually enough, and is much quicker.
  for step in [1.0, 0.02] {
    var degrees = max(from, 0.0)
    while degrees <= to {
      // The color is made as bright as it can be, so that its own rounding isn't magnified.
      facing = degrees.to_radians().cos()
      Color { red, green, blue } = sheen.color(facing, 1.0)
      bright = sheen.color(facing, 255.0 / (F64(max(red, max(green, blue))) + 0.5))
      if is_shade_of(drawn, bright, roundings: 2) { return true }
      degrees += step
    }
  }

  false
}

fn is_shade_of_amber(red: u8, green: u8, blue: u8) -> Bool {
  is_shade_of(Color { red, green, blue }, Color { red: 200, green: 100, blue: 0 })
}

test is_shade_of_amber {
  100, 50, 0    => true
  255, 205, 155 => true
  100, 53, 0    => false
  0, 100, 200   => false
}
