import test_tabs { BrowserTab, css, wait }
import ../hues { Color }
import ../testing/canvases { Canvas }
import ../testing/opening { open_phone }

with test_tabs

const left_beetle = css("[aria-label='Left stage'] .specimen")
const right_beetle = css("[aria-label='Right stage'] .specimen")

// How far a drag goes for each degree.
fn degree(tab: BrowserTab) -> F64 { tab.bounding_box(left_beetle).width / 180.0 }

fn tilts(tab: BrowserTab) -> List<Text> { [tab.value("Left tilt"), tab.value("Right tilt")] }

test "a finger tilts the beetle, and the next drag goes on from there, up to the limit" {
  set_time_limit(120s)
  tab = open_phone()
  for expected in ["30", "60", "70"] {
    tab.finger_down(left_beetle, 40.0, 80.0)
    tab.finger_move(left_beetle, 40.0 + 30.0 * degree(tab), 80.0)
    tab.finger_up()
    expect tilts(tab) == [expected, "0"]
    expect tab.texts(css(".verdict"))[0].ends_with("tilted {expected}°")
  }
}

test "a drag that starts sideways can go on upward" {
  set_time_limit(120s)
  tab = open_phone()
  tab.finger_down(left_beetle, 40.0, 120.0)
  tab.finger_move(left_beetle, 40.0 + 30.0 * degree(tab), 120.0)
  tab.finger_move(left_beetle, 40.0 + 30.0 * degree(tab), 120.0 - 40.0 * degree(tab))
  tab.finger_up()
  expect tilts(tab) == ["50", "0"]
}

test "a swipe up scrolls the page, and leaves the tilt as it was" {
  set_time_limit(120s)
  tab = open_phone()
  top = tab.bounding_box(left_beetle).y
  tab.finger_down(left_beetle, 80.0, 150.0)
  tab.finger_move(left_beetle, 80.0, 10.0)
  tab.finger_up()
  expect tab.bounding_box(left_beetle).y < top
  expect tilts(tab) == ["0", "0"]
}

fn across_the_back(tab: BrowserTab) -> List<Color?> {
  wait(500ms)
  canvas = Canvas(tab, "[aria-label='Left stage'] .specimen")
  List.filled_by(5, i => canvas.pixel(260 + 20 * i, 300))
}

test "the beetle leans the way that it's dragged" {
  set_time_limit(120s)
  way = each(-1, 1)
  tab = open_phone()
  tab.finger_down(left_beetle, 85.0, 80.0)
  tab.finger_move(left_beetle, 85.0 + F64(way) * 50.0 * degree(tab), 80.0)
  tab.finger_up()
  wait(500ms)

  // Beryl is green where its side now faces the viewer, and not where that has turned away.
  canvas = Canvas(tab, "[aria-label='Left stage'] .specimen")
  expect canvas.pixel(300 - 55 * way, 300)?.hue() == :green
  expect canvas.pixel(300 + 55 * way, 300) is some(far_side) and far_side.hue() != :green
}

test "a touch that's interrupted puts the beetle back as it lay, and the next one works" {
  set_time_limit(120s)
  tab = open_phone()
  tab.type("Left tilt", "20")
  before = across_the_back(tab)
  tab.finger_down(left_beetle, 120.0, 80.0)
  tab.finger_move(left_beetle, 50.0, 80.0)
  dragged = tilts(tab)
  expect dragged != ["20", "0"] and across_the_back(tab) != before
  tab.cancel_touch()
  expect tilts(tab) == ["20", "0"] and across_the_back(tab) == before
  tab.finger_down(left_beetle, 120.0, 80.0)
  tab.finger_move(left_beetle, 50.0, 80.0)
  tab.finger_up()
  expect tilts(tab) == dragged
}

test "two fingers tilt the two stages at once" {
  set_time_limit(120s)
  tab = open_phone()
  tab.finger_down(left_beetle, 40.0, 80.0)
  tab.finger_down(right_beetle, 40.0, 80.0, finger: 2)
  tab.finger_move(left_beetle, 40.0 + 30.0 * degree(tab), 80.0)
  tab.finger_move(right_beetle, 40.0 + 50.0 * degree(tab), 80.0, finger: 2)
  expect tilts(tab) == ["30", "50"]
}

test "each lamp is named in words that fit its button" {
  set_time_limit(120s)
  tab = open_phone()
  names: List<Text> = ["Window", "Candle", "Dusk", "Firefly", "Mercury", "Sodium"]
  for width in [320, 1000, 1280] {
    tab.resize(width, 800)
    expect tab.texts(css(".lamps button")) == names + names
    for name in names { expect not tab.overflows_horizontally("Left lamp: {name}") }
  }
}
