import ./hues { Hue }
import ./layers { Diet, Record }

// The place of a lamp's light on the CIE diagram.
fn chromaticity(light: Spectrum) -> (F64, F64) {
  var x = 0.0, y = 0.0, z = 0.0
  for sample, power in light {
    response = observer.response(sample)
    (x, y, z) = (x + power * response.0, y + power * response.1, z + power * response.2)
  }

  (x / (x + y + z), y / (x + y + z))
}

test "the lamps have the colors that are published for 9000 K, 1850 K and 589 nm" {
  (lamp, x, y) =
    each((Lamp.window, 0.287, 0.296), (Lamp.candle, 0.543, 0.410), (Lamp.sodium, 0.569, 0.430))
  found = chromaticity(lamp.light())
  expect found.0.is_near(x, 0.003) and found.1.is_near(y, 0.003)
}

test "even light is at the center of the diagram" {
  (x, y) = chromaticity(spectrum.sampled(_ => 1.0))
  expect x.is_near(1.0 / 3.0, 0.0002) and y.is_near(1.0 / 3.0, 0.0002)
}

fn hue(record: Record, light: Light, diet: Diet = :oak) -> Hue {
  color(record.grow(diet), light).hue()
}

test "the color follows the layers" {
  (thickness, expected) =
    each((140, Hue.violet), (155, Hue.blue), (177, Hue.green), (200, Hue.orange), (216, Hue.red))
  expect hue(Record((8, thickness), (8, thickness)), Light { lamp: :window }) == expected
}

test "the color follows the lamp" {
  two_lights = Record((12, 166), (14, 220))
  expect hue(two_lights, Light { lamp: :window }) == :green
  expect hue(two_lights, Light { lamp: :candle }) == :red
  expect hue(Record((10, 216), (10, 224)), Light { lamp: :mercury }) == :black
}

test "the color follows the tilt" {
  record = Record((8, 200), (8, 200))
  expect hue(record, Light { lamp: :window, tilt: 45 }) == :green
  expect hue(record, Light { lamp: :window, tilt: 70 }) == :blue
}

test "a diet can tip a color over to its neighbor" {
  record = Record((8, 200), (8, 200))
  expect hue(record, Light { lamp: :window }, diet: :lichen) == :gold
  expect hue(record, Light { lamp: :window }, diet: :fig) == :red
}

test "light that's beyond the screen keeps its hue" {
  expect Shine { red: 4.0, green: 2.0, blue: -1.0 }.on_screen()
    == Color { red: 255, green: 188, blue: 0 }
}
