import ../hues { Color }
import ../lamps { Lamp }
import ../layers { Record }
import ../testing/shades { is_shade_between }
import ./space { Lean }

fn color_at(pixels: [u8], column: Int, row: Int) -> Color {
  at = 4 * (row * 120 + column)
  Color { red: pixels[at], green: pixels[at + 1], blue: pixels[at + 2] }
}

fn painted(record: Record, lamp: Lamp, degrees: F64) -> List<u8> {
  paint(
    anatomy.meshes(),
    Sheen(record.grow(:oak), lamp),
    Lean { degrees, heading: 0.0 }.axes(),
    120,
  )
}

test "one beetle is painted green at the window and red by candle" {
  expect color_at(painted(Record((12, 166), (14, 220)), :window, 0.0), 61, 60).hue() == :green
  expect color_at(painted(Record((12, 166), (14, 220)), :candle, 0.0), 61, 60).hue() == :red
}

test "a red beetle that's tilted is green on top, and still red where its side faces the viewer" {
  tilted = painted(Record((10, 208), (10, 216)), :window, 50.0)
  expect color_at(tilted, 68, 60).hue() == :green
  expect color_at(tilted, 50, 60).hue() == :red
}

test "the body has no holes, and nothing is painted around it" {
  pixels = painted(Record((8, 180), (8, 180)), :window, 0.0)
  for column in 0..120 {
    if 41 <= column < 79 { expect pixels[4 * (60 * 120 + column) + 3] == 255 }
    if column < 39 or column > 80 { expect pixels[4 * (60 * 120 + column) + 3] == 0 }
  }
}

test "under a lamp with one wavelength, no pixel has any other hue" {
  record = Record((8, 200), (8, 230))
  sheen = Sheen(record.grow(:oak), :sodium)
  pixels = painted(record, :sodium, each(0.0, 35.0, 70.0))
  for row in 0..120 {
    for column in 0..120 {
      expect is_shade_between(color_at(pixels, column, row), sheen, 0.0, 90.0)
    }
  }
}
