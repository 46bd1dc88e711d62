// What the eye makes of a lamp's light once a shell has reflected it. Every color of a beetle,
// whether it's drawn or judged, comes from `shine`.
import math
import ./hues { Color }
import ./lamps { Lamp, Light }
import ./layers { Shell }
import ./observer
import ./optics
import ./spectrum { Spectrum }

// Light in linear sRGB. A channel is negative if the light is purer than a screen can show.
pub data Shine { red: F64, green: F64, blue: F64 }

pub fn Shine.times(self, factor: F64) -> Shine {
  Shine { red: @red * factor, green: @green * factor, blue: @blue * factor }
}

fn Shine.luminance(self) -> F64 { 0.2126 * @red + 0.7152 * @green + 0.0722 * @blue }

// The look of light that has just one sample's wavelength.
pub fn pure_shine(sample: Int) -> Shine {
  (x, y, z) = observer.response(sample)
  Shine {
    red: 3.2406 * x - 1.5372 * y - 0.4986 * z,
    green: -0.9689 * x + 1.8758 * y + 0.0415 * z,
    blue: 0.0557 * x - 0.2040 * y + 1.0570 * z,
  }
}

const rainbow: List<Shine> = List.filled_by(spectrum.sample_count, pure_shine)

fn seen(light: Spectrum) -> Shine {
  Shine {
    red: math.sum_of_pairs(light, rainbow, (power, eye) => power * eye.red),
    green: math.sum_of_pairs(light, rainbow, (power, eye) => power * eye.green),
    blue: math.sum_of_pairs(light, rainbow, (power, eye) => power * eye.blue),
  }
}

// The part of a lamp's light that comes back from a shell.
pub fn reflected(reflectance: Spectrum, lamp: Lamp) -> Spectrum {
  light = lamp.light()
  List.filled_by(spectrum.sample_count, sample => light[sample] * reflectance[sample])
}

// The eye adjusts to how bright a lamp is, but not to its color.
pub fn shine(shell: Shell, lamp: Lamp, degrees: F64) -> Shine {
  light = reflected(optics.reflectance(shell, degrees), lamp)
  seen(light).times(1.0 / seen(lamp.light()).luminance())
}

// Light that's too bright for the screen is dimmed as a whole, which keeps its hue.
pub fn Shine.on_screen(self) -> Color {
  fitted = @times(1.0 / max(1.0, max(@red, max(@green, @blue))))
  Color { red: encode(fitted.red), green: encode(fitted.green), blue: encode(fitted.blue) }
}

fn encode(linear: F64) -> u8 {
  curved = if linear <= 0.0031308 { 12.92 * linear } else { 1.055 * linear.pow(1.0 / 2.4) - 0.055 }
  u8((curved * 255.0).round().to_int_clamped(0, 255))
}

// The color at the top of a beetle's back, which is where a collector looks.
pub fn color(shell: Shell, light: Light) -> Color {
  shine(shell, light.lamp, F64(light.tilt)).on_screen()
}
