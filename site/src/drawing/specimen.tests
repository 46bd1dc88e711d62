import test_tabs { BrowserTab, css, wait }
import ../game { game_with }
import ../hues { Color }
import ../layers { Record }
import ../sight
import ../testing/canvases { Canvas, solid }
import ../testing/opening { open_game }

with test_tabs

fn axes_for(light: Light) -> Axes {
  Lean { degrees: F64(light.tilt), heading: usual_heading }.axes()
}

fn body_for(shell: Shell, light: Light, size: Size) -> List<u8> {
  body.paint(anatomy.meshes(), Sheen(shell, light.lamp), axes_for(light), size)
}

fn levels(color: Color, shade: F64) -> List<F64> {
  [color.red, color.green, color.blue].map(level => F64(level) * shade)
}

// Reads the middle of each bone that the body doesn't cover.
fn expect_limbs(canvas: Canvas, shell: Shell, light: Light) {
  middle = levels(sight.color(shell, Light { lamp: light.lamp }), 0.85)
  edge = levels(sight.color(shell, Light { lamp: light.lamp, tilt: 37 }), 0.45)
  cover = body_for(shell, light, 600)
  var bare_bones = 0
  for bone in limbs.bones(0.0) {
    spot = axes_for(light).place((bone.from + bone.to) / 2.0) * (300.0 / body.reach)
    (column, row) =
      ((300.0 + spot.x).to_int_clamped(0, 599), (300.0 - spot.y).to_int_clamped(0, 599))
    if cover[4 * (600 * row + column) + 3] != 0 { continue }
    bare_bones += 1
    drawn = canvas.pixel(column, row) else panic("a bone isn't drawn")
    for channel, level in levels(drawn, 1.0) {
      // On a thin bone, some of the edge falls in the same pixel.
      other = if bone.width > 0.04 { middle[channel] } else { edge[channel] }
      expect min(middle[channel], other) - 1.0 <= level <= max(middle[channel], other) + 1.0
    }
  }

  expect bare_bones >= 40
}

test "every leg and antenna has the shell's color under the lamp" {
  set_time_limit(120s)
  record = Record((12, 160), (14, 212))
  tab = open_game(game_with(cabinet: [record], diet: :fig))
  canvas = Canvas(tab, "[aria-label='Left stage'] .specimen")
  for (lamp, tilt) in [(Lamp.window, 0), (Lamp.candle, 0), (Lamp.dusk, 30)] {
    tab.click("Left lamp: {lamp.label}")
    tab.type("Left tilt", "{tilt}")
    wait(500ms)
    expect_limbs(canvas, record.grow(:fig), Light { lamp, tilt })
  }
}

// Compares a slanting line of pixels with a body that's painted here.
fn expect_body(tab: BrowserTab, place: Str, shell: Shell, light: Light) {
  wait(1.5s)
  canvas = Canvas(tab, "{place} [aria-label='Beryl {light.phrase()}']")
  size = canvas.width
  pixels = body_for(shell, light, size)
  for step in 0..8 {
    (column, row) = (size * (47 + step) / 100, size * (36 + 4 * step) / 100)
    at = 4 * (size * row + column)
    expect canvas.pixel(column, row)
      == Color { red: pixels[at], green: pixels[at + 1], blue: pixels[at + 2] }
  }
}

test "wherever a beetle is shown, it's painted for its own shell, lamp and tilt" {
  set_time_limit(120s)
  record = Record((10, 138), (10, 197))
  tab = open_game(game_with(cabinet: [record], diet: :fig, answered: 8))
  lights = [Light { lamp: :mercury }, Light { lamp: :candle, tilt: 50 }]
  for place in [".bench", ".cabinet", ".thanks", ".album"] {
    if place == ".thanks" { tab.click("Offer Beryl") }
    if place == ".album" { tab.click("Open the next letter") }
    for light in lights { expect_body(tab, place, record.grow(:fig), light) }
  }
}

// The tests' tabs have ten frames a second.
fn wait_frames(count: Int) { wait(100ms * count) }

fn has_both_pictures(tab: BrowserTab, card: Str) -> Bool {
  ["first", "last"].all(
    which => Canvas(tab, "{card} .lit:{which}-child canvas").opacity(0.52, 0.5) == solid
  )
}

// The selector of each card whose pictures are at least partly in the window.
fn cards_in_view(tab: BrowserTab) -> List<Text> {
  var cards = List<Text>()
  for place in [".cabinet", ".album"] {
    for at, box in tab.bounding_boxes(css("{place} .lit:first-child canvas")) {
      if -box.height < box.y < 900.0 { cards.push("{place} .jewel:nth-child({at + 1})") }
    }
  }

  cards
}

test "neither a new card nor the end of a long album waits for the rest of it" {
  set_time_limit(120s)
  tab = open_game(game_with(cabinet: List.filled(2, Record((9, 157), (5, 150))), answered: 150))
  tab.click("Catch a wild one")
  wait_frames(30)
  expect has_both_pictures(tab, ".cabinet .jewel:nth-child(3)")
  tab.scroll_by(css(".letter"), 0.0, 100_000.0)
  wait_frames(60)
  expect cards_in_view(tab).has(".album .jewel:nth-child(150)")
  for card in cards_in_view(tab) { expect has_both_pictures(tab, card) }
}

// It takes a frame for each picture in view, and a few to notice which those are.
fn expect_prompt_pictures(tab: BrowserTab) {
  cards = cards_in_view(tab)
  expect cards.size >= 3
  wait_frames(2 * cards.size + 3)
  for card in cards { expect has_both_pictures(tab, card) }
}

test "wherever the page is scrolled, the beetles in view wait only for each other" {
  set_time_limit(120s)
  (kept, answered) = each((2, 60), (23, 30))
  tab = open_game(
    game_with(cabinet: List.filled(kept, Record((9, 157), (5, 150))), answered: answered)
  )
  tab.click("Catch a wild one")
  expect_prompt_pictures(tab)
  for distance in [100_000.0, -1200.0] {
    tab.scroll_by(css("body"), 0.0, distance)
    expect_prompt_pictures(tab)
  }
}

test "the beetles out of view are painted afterward, so that they're ready to be scrolled to" {
  set_time_limit(120s)
  tab = open_game(game_with(cabinet: List.filled(12, Record((9, 157), (5, 150))), answered: 1))
  expect not cards_in_view(tab).has(".album .jewel:nth-child(1)")
  wait_frames(30)
  expect has_both_pictures(tab, ".album .jewel:nth-child(1)")
}
