// A shell's reflected spectrum, as a curve over a rainbow.
import browser
import ../lamps { Lamp, Light }
import ../layers { Shell }
import ../optics
import ../sight
import ../spectrum { Spectrum }
import ./wipes { wipeable_canvas }

const width = 560.0
const height = 140.0

// If there's a hint, its spectrum is drawn in dashes.
pub view Plot(name: Str, shell: Shell, light: Light, hint: Shell? = none) {
  live surface = wipeable_canvas()

  task paint {
    restart on @surface.canvas, @surface.wipes, shell, light, hint

    pen = @surface.canvas?.get_context("2d") else return
    pen.reset()
    curve = outline(optics.reflectance(shell, F64(light.tilt)))
    pen.fill_style = rainbow(pen, light.lamp)
    pen.fill(curve)
    pen.line_join = :round
    pen.line_width = 2.5
    pen.stroke_style = "rgb(240 232 214 / 0.7)"
    pen.stroke(curve)
    if hint is some(wanted) {
      pen.set_line_dash([9, 7])
      pen.line_width = 3.5
      pen.stroke_style = "#ffd479"
      pen.stroke(outline(optics.reflectance(wanted, F64(light.tilt))))
    }
  }

  <canvas
    class="plot"
    width={width}
    height={height}
    role="img"
    aria-label="Spectrum of {name} {light.phrase()}"
    on.mount={@surface.hold(element)}
  ></canvas>
}

// The path starts and ends off the canvas, so that it can be filled without its sides showing.
fn outline(reflectance: Spectrum) -> Path2D {
  path = Path2D()
  path.move_to(-10, 10.0 * height)
  for sample, share in reflectance {
    path.line_to(width * across(sample), height - 2.0 - (height - 4.0) * share)
  }

  path.line_to(width + 10.0, 10.0 * height)
  path
}

fn across(sample: Int) -> F64 { F64(sample) / F64(spectrum.sample_count - 1) }

// Each wavelength is lit as strongly as the lamp gives it, as it would be in a spectroscope.
fn rainbow(pen: CanvasRenderingContext2D, lamp: Lamp) -> CanvasGradient {
  light = lamp.light()

  // A candle is strongest in the far red, which the eye hardly sees, so that's left out of the
  // scale.
  strongest = light[..spectrum.sample_count * 2 / 3].max() else panic("a spectrum has samples")
  gradient = pen.create_linear_gradient(0, 0, width, 0)
  for sample, power in light {
    pure = sight.pure_shine(sample)
    evened = pure.times(1.0 / (0.01 + max(pure.red, max(pure.green, pure.blue))))
    gradient.add_color_stop(
      across(sample),
      evened.times(0.8 * min(1.0, power / strongest)).on_screen().css(),
    )
  }

  gradient
}
