import ./hues { Hue }
import ./lamps { Tilt }
import ./layers { Diet, Record }

// The X, Y and Z of some light.
fn tristimulus(light: Spectrum) -> (F64, F64, F64) {
  var x = 0.0, y = 0.0, z = 0.0
  for sample, power in light {
    response = observer.response(sample)
    (x, y, z) = (x + power * response.0, y + power * response.1, z + power * response.2)
  }

  (x, y, z)
}

// The place of a lamp's light on the CIE diagram.
fn chromaticity(light: Spectrum) -> (F64, F64) {
  (x, y, z) = tristimulus(light)
  (x / (x + y + z), y / (x + y + z))
}

test "the lamps have the colors that are published for 9000 K, 1850 K and 589 nm" {
  (lamp, x, y) =
    each((Lamp.window, 0.287, 0.296), (Lamp.candle, 0.543, 0.410), (Lamp.sodium, 0.569, 0.430))
  found = chromaticity(lamp.light())
  expect found.0.is_near(x, 0.003) and found.1.is_near(y, 0.003)
}

test "even light is at the center of the diagram" {
  (x, y) = chromaticity(spectrum.sampled(_ => 1.0))
  expect x.is_near(1.0 / 3.0, 0.0002) and y.is_near(1.0 / 3.0, 0.0002)
}

fn hue(record: Record, light: Light, diet: Diet = :oak) -> Hue {
  color(record.grow(diet), light).hue()
}

test "the color follows the layers" {
  (thickness, expected) =
    each((140, Hue.violet), (155, Hue.blue), (177, Hue.green), (200, Hue.orange), (216, Hue.red))
  expect hue(Record((8, thickness), (8, thickness)), Light { lamp: :window }) == expected
}

test "the color follows the lamp" {
  two_lights = Record((12, 166), (14, 220))
  expect hue(two_lights, Light { lamp: :window }) == :green
  expect hue(two_lights, Light { lamp: :candle }) == :red
  expect hue(Record((10, 216), (10, 224)), Light { lamp: :mercury }) == :black
}

test "the color follows the tilt" {
  record = Record((8, 200), (8, 200))
  expect hue(record, Light { lamp: :window, tilt: 45 }) == :green
  expect hue(record, Light { lamp: :window, tilt: 70 }) == :blue
}

test "a diet can tip a color over to its neighbor" {
  record = Record((8, 200), (8, 200))
  expect hue(record, Light { lamp: :window }, diet: :lichen) == :gold
  expect hue(record, Light { lamp: :window }, diet: :fig) == :red
}

test "light that's beyond the screen keeps its hue" {
  expect Shine { red: 4.0, green: 2.0, blue: -1.0 }.on_screen()
    == Color { red: 255, green: 188, blue: 0 }
  expect Shine { red: -1.0, green: 4.0, blue: 2.0 }.on_screen()
    == Color { red: 0, green: 255, blue: 188 }
  expect Shine { red: 2.0, green: -1.0, blue: 4.0 }.on_screen()
    == Color { red: 188, green: 0, blue: 255 }
}

// This goes from the screen's primaries back to X, Y and Z, which is the opposite way to the code.
test "a shine looks just like the light that the shell reflects" (
  record: Record,
  diet: Diet,
  tilt: Tilt,
) {
  shell = record.grow(diet)
  shares = optics.reflectance(shell, F64(tilt))
  for lamp in Lamp.all {
    light = lamp.light()
    white = tristimulus(light).1
    (x, y, z) = tristimulus(List.filled_by(81, sample => light[sample] * shares[sample]))
    Shine { red, green, blue } = shine(shell, lamp, F64(tilt))
    expect (0.4124 * red + 0.3576 * green + 0.1805 * blue).is_near(x / white, 0.0002)
    expect (0.2126 * red + 0.7152 * green + 0.0722 * blue).is_near(y / white, 0.0002)
    expect (0.0193 * red + 0.1192 * green + 0.9505 * blue).is_near(z / white, 0.0002)
  }
}

test "the light that a screen gives for each of its levels is shown at that level" {
  for level in 0..=255 {
    share = F64(level) / 255.0
    light = if share <= 0.04045 { share / 12.92 } else { ((share + 0.055) / 1.055).pow(2.4) }
    expect Shine { red: light, green: light, blue: light }.on_screen()
      == Color { red: u8(level), green: u8(level), blue: u8(level) }
  }
}
