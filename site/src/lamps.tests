// As a percentage of the lamp's strongest wavelength.
fn percent(lamp: Lamp, nanometers: Int) -> Int {
  (100.0 * lamp.light()[(nanometers - 380) / 5]).round().to_int() else panic("a power is finite")
}

fn percents(lamp: Lamp, from: Int, to: Int) -> List<Int> {
  List.filled_by((to - from) / 5 + 1, i => percent(lamp, from + 5 * i))
}

// The wavelengths at which the light stops rising.
fn peaks(lamp: Lamp) -> List<Int> {
  light = lamp.light()
  var found = List<Int>()
  for at in 1..light.size - 1 {
    if light[at] > light[at - 1] and light[at] >= light[at + 1] { found.push(380 + 5 * at) }
  }

  found
}

test "every lamp's strongest wavelength is 1, and none is negative" {
  light = each(Lamp.all).light()
  expect light.size == 81 and light.max() == 1.0 and light.all(power => power >= 0.0)
}

test "dusk is blue and deep red, with little between" {
  expect percents(:dusk, 400, 480).all(power => power >= 75)
  expect percents(:dusk, 560, 620).all(power => power <= 25)
  expect percents(:dusk, 680, 760).all(power => power >= 45)
}

test "a firefly glows in one band, which is at least half strength from 535 to 600 nm" {
  expect peaks(:firefly) == [560]
  for nanometers in 380..=780 by 5 {
    expect (percent(:firefly, nanometers) >= 50) == (535 <= nanometers <= 600)
  }
}

// Mercury's lines are at 404.7, 435.8, 546.1 and 578 nm, and sodium's is at 589.
test "an arc lamp has just its own lines, at the nearest samples, and is dark elsewhere" {
  expect peaks(:mercury) == [405, 435, 545, 580] and peaks(:sodium) == [590]
  lamp = each(Lamp.mercury, Lamp.sodium)
  lines = peaks(lamp)
  for nanometers in 380..=780 by 5 {
    if lines.all(center => (center - nanometers).abs() > 10) {
      expect percent(lamp, nanometers) == 0
    }
  }
}

test "each line has its own center, and its own share of the lamp's power" {
  (lamp, center, share) = each(
    (Lamp.mercury, 405.0, 0.15),
    (Lamp.mercury, 436.0, 0.283),
    (Lamp.mercury, 546.0, 0.333),
    (Lamp.mercury, 578.0, 0.233),
    (Lamp.sodium, 589.0, 1.0),
  )
  light = lamp.light()
  var power = 0.0, moment = 0.0
  for sample, part in light {
    offset = spectrum.wavelength(sample) - center
    if offset.abs() < 15.0 { (power, moment) = (power + part, moment + part * offset) }
  }

  expect (power / light.sum()).is_near(share, 0.001) and (moment / power).is_near(0.0, 0.05)
}

fn every_20_nm(lamp: Lamp) -> Text {
  List.filled_by(21, i => "{percent(lamp, 380 + 20 * i)}").join(" ")
}

// These were worked out apart from this program, from Planck's law in SI units. Dusk and firefly
// are sketches, so their rows are no measurement, but they stop a request's lamp from changing
// unseen.
test every_20_nm {
  :window  => "100 96 91 86 81 76 71 67 62 58 54 50 47 44 41 38 35 33 31 29 27"
  :candle  => "0 0 0 1 1 2 3 5 7 10 14 19 24 30 38 46 55 65 76 88 100"
  :dusk    => "99 100 99 96 89 77 61 44 30 21 16 16 20 29 40 49 54 54 52 49 47"
  :firefly => "0 0 0 0 0 0 4 22 66 100 89 57 27 10 2 0 0 0 0 0 0"
}
