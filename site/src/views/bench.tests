import test_tabs { css }
import ../game { game_with }
import ../hues { Color }
import ../lamps { Lamp, Light }
import ../layers { Record }
import ../sight
import ../testing/canvases { hue_at, plotted }
import ../testing/opening { open_game, open_page }

with test_tabs

const left_beetle = "[aria-label='Left stage'] .specimen"
const left_plot = "[aria-label='Left stage'] .plot"

test "the bench shows the beetle that's picked, and its layers" {
  set_time_limit(120s)
  tab = open_page()
  expect tab.texts(css(".verdict")) == ["green at the window", "orange by candle"]
  tab.click("Inspect Lapis")
  expect tab.texts(css(".bench h2")) == ["Lapis"]
  expect tab.texts(css(".inherited"))
    == ["Passes on 9 layers of 157 nm", "Passes on 5 layers of 150 nm"]
  expect tab.texts(css(".grown"))
    == ["Grown to 157.0 nm, reflecting 471 nm", "Grown to 150.0 nm, reflecting 450 nm"]
  expect tab.count(css(".films i")) == 14
  expect hue_at(tab, left_beetle, 0.52, 0.5) == :blue
}

test "a lamp changes the words, the beetle and the spectrum on its own side" {
  set_time_limit(120s)
  tab = open_page()
  expect plotted(tab, left_plot, 516.0, 0.3) == :green
  tab.click("Left lamp: Sodium")
  expect tab.texts(css(".verdict")) == ["orange under sodium", "orange by candle"]
  expect hue_at(tab, left_beetle, 0.52, 0.5) == :orange
  expect plotted(tab, left_plot, 516.0, 0.3) == :black
}

test "tilting moves the color and the spectrum toward blue, until the stage is reset" {
  set_time_limit(120s)
  tab = open_page()
  tab.click("Inspect Amber")
  expect plotted(tab, left_plot, 530.0, 0.5) == none
  tab.type("Left tilt", "40")
  expect tab.texts(css(".verdict"))[0] == "green at the window, tilted 40°"
  expect hue_at(tab, left_beetle, 0.555, 0.48) == :green
  expect plotted(tab, left_plot, 530.0, 0.5) == :green
  tab.click("Reset the left stage to the collector's light")
  expect tab.value("Left tilt") == "0"
}

test "the swatch and the word are of the judged color, under every lamp" {
  set_time_limit(120s)
  record = Record((12, 132), (13, 204))
  tab = open_game(game_with(cabinet: [record], diet: :clover))
  for (side, tilt) in [("Left", 0), ("Right", 40)] {
    stage = "[aria-label='{side} stage']"
    tab.type("{side} tilt", "{tilt}")
    for lamp in Lamp.all {
      tab.click("{side} lamp: {lamp.label}")
      judged = sight.color(record.grow(:clover), Light { lamp, tilt })
      Color { red, green, blue } = judged
      expect tab.attribute(css("{stage} .swatch"), "style")
        == "background-color: rgb({red}, {green}, {blue});"
      expect tab.texts(css("{stage} .verdict strong")) == [judged.hue().name]
    }
  }
}

test "a drag tilts the beetle up to the limit, and stops when it's let go" {
  set_time_limit(120s)
  tab = open_page()
  width = tab.bounding_box(css(left_beetle)).width
  tab.point_at(css(left_beetle), 20.0, 100.0)
  tab.pointer_down()
  tab.point_at(css(left_beetle), 20.0 + width / 6.0, 100.0)
  expect tab.value("Left tilt") == "30" and tab.value("Right tilt") == "0"
  tab.point_at(css(left_beetle), width - 5.0, 100.0)
  tab.pointer_up()
  tab.point_at(css(left_beetle), 20.0, 100.0)
  expect tab.value("Left tilt") == "70"
}

test "a drag goes on from the slider's tilt" {
  set_time_limit(120s)
  tab = open_page()
  tab.type("Left tilt", "20")
  step = tab.bounding_box(css(left_beetle)).width / 6.0
  tab.point_at(css(left_beetle), 100.0, 100.0)
  tab.pointer_down()
  tab.point_at(css(left_beetle), 100.0 + step * 0.825, 100.0 - step * 0.565)
  expect tab.value("Left tilt") == "50"
}
