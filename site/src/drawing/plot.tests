import test_tabs { BrowserTab }
import ../game { game_with }
import ../hues { Color, Hue }
import ../layers { Record }
import ../testing/canvases { Canvas, plotted }
import ../testing/opening { open_game }

with test_tabs

// The plot is filled to within 3% of the share that's reflected. Its outline isn't solid.
fn expect_curve(tab: BrowserTab, place: Str, shell: Shell, light: Light) {
  canvas = Canvas(tab, "{place} [aria-label='Spectrum of Beryl {light.phrase()}']")
  shares = optics.reflectance(shell, F64(light.tilt))
  for sample in 2..80 by 4 {
    column = canvas.width * sample / 80
    top = (F64(canvas.height) * (1.0 - shares[sample])).to_int_clamped(0, canvas.height)
    margin = canvas.height * 3 / 100
    expect top - margin < 0 or canvas.pixel(column, top - margin) is none
    expect top + margin >= canvas.height or canvas.pixel(column, top + margin) is not none
  }
}

test "wherever a spectrum is shown, its curve is what that shell reflects" {
  set_time_limit(120s)
  record = Record((8, 200), (8, 200))
  tab = open_game(game_with(cabinet: [record], diet: :fig, answered: 1))
  expect_curve(tab, ".bench", record.grow(:fig), Light { lamp: :window, tilt: 50 })
  expect_curve(tab, ".cabinet", record.grow(:fig), Light { lamp: :window })
  tab.click("Offer Beryl")
  tab.click("Open the next letter")
  expect_curve(tab, ".album", record.grow(:fig), Light { lamp: :window })
}

test "a hint's dashes follow the example's spectrum on oak, at the stage's own tilt" {
  set_time_limit(120s)
  tab = open_game(game_with(cabinet: [Record((2, 130), (2, 130))], answered: 1))
  tab.click("Hint")
  for (side, degrees) in [("Left", 0.0), ("Right", 50.0)] {
    canvas = Canvas(tab, "[aria-label='{side} stage'] .plot")
    var on_peak = 0, dashed = 0
    for sample, share in optics.reflectance(Record((10, 208), (10, 216)).grow(:oak), degrees) {
      if share < 0.25 { continue }
      on_peak += 1
      pixel = canvas.pixel(7 * sample, (138.0 - 136.0 * share).to_int_clamped(0, 139))
      if pixel == (Color { red: 255, green: 212, blue: 121 }) { dashed += 1 }
    }

    // Nearly half of the line is gaps.
    expect 3 * dashed > on_peak
  }
}

test "the rainbow is lit just where the lamp has light to give" {
  set_time_limit(120s)
  tab = open_game(game_with(cabinet: [Record((6, 150), (5, 196))]))
  cases: List<(Lamp, List<Hue?>)> = [
    (:window, [:violet, :green, :red]),
    (:firefly, [:black, :green, :black]),
    (:mercury, [:violet, :green, :black]),
    (:sodium, [:black, :black, :black]),
  ]
  for (lamp, expected) in cases {
    tab.click("Left lamp: {lamp.label}")
    expect [436.0, 546.0, 665.0].map(
      nanometers => plotted(tab, "[aria-label='Left stage'] .plot", nanometers, 0.005)
    ) == expected
  }
}
