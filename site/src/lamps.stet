// The lamps, and the light that each gives off.
import ./spectrum { Spectrum, bell }

pub table Lamp | label: Str | phrase: Str     | about: Str {
  window       | "Window"   | "at the window" | "North daylight has every wavelength."
  candle       | "Candle"   | "by candle"     | "A flame is nearly all red, with hardly any blue."
  dusk         | "Dusk"     | "at dusk"       | "Twilight is blue and deep red, with little between."
  firefly      | "Firefly"  | "by firefly"    | "Fireflies glow in one band, from green to orange."
  mercury      | "Mercury"  | "under mercury" | "A mercury arc has four bright lines, and no red."
  sodium       | "Sodium"   | "under sodium"  | "A sodium street lamp has a single wavelength."
}

// Tilts are in degrees from face on.
pub const steepest_tilt = 70
pub type Tilt = Int where 0 <= it <= steepest_tilt

// One way of looking at a beetle.
pub data Light { lamp: Lamp, tilt: Tilt = 0 }

pub fn Light.phrase(self) -> Text {
  if @tilt == 0 { @lamp.phrase } else { "{@lamp.phrase}, tilted {@tilt}°" }
}

// Planck's law, with no particular unit.
fn glow(nanometers: F64, kelvins: F64) -> F64 {
  1.0 / (nanometers.powi(5) * (14_388_000.0 / (nanometers * kelvins)).expm1())
}

fn line(nanometers: F64, center: F64) -> F64 { bell(nanometers, center, 3.5, 3.5) }

// At dusk the light takes a long path through ozone, which absorbs its yellow and orange.
fn through_ozone(nanometers: F64) -> F64 { (-1.6 * bell(nanometers, 590.0, 55.0, 45.0)).exp() }

const mercury_lines = [(405.0, 0.45), (436.0, 0.85), (546.0, 1.0), (578.0, 0.7)]

fn Lamp.power_at(self, nanometers: F64) -> F64 {
  match self {
    :window => glow(nanometers, 9000.0)
    :candle => glow(nanometers, 1850.0)
    :dusk => glow(nanometers, 7000.0) * through_ozone(nanometers)
    :firefly => bell(nanometers, 562.0, 24.0, 36.0)
    :mercury => mercury_lines.sum(((center, power)) => power * line(nanometers, center))
    :sodium => line(nanometers, 589.0)
  }
}

// The lamp's light, scaled so that its strongest wavelength is 1.
pub fn Lamp.light(self) -> Spectrum { lights[Int(self)] }

const lights: List<Spectrum> = Lamp.all.map(scaled_light)

fn scaled_light(lamp: Lamp) -> Spectrum {
  powers = spectrum.sampled(nanometers => lamp.power_at(nanometers))
  strongest = powers.max() else panic("a spectrum has samples")
  powers.map(power => power / strongest)
}
