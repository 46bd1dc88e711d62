test "each request asks for a change of color that a beetle can really make" {
  asked = request(each(0..30))
  expect asked.is_met_by(asked.example.grow(:oak))
  expect asked.first.hue != asked.second.hue and asked.first.light != asked.second.light
}

test "one light out of two isn't enough" {
  two_lights = request(3)
  always_green = Record((8, 175), (8, 175)).grow(:oak)
  always_red = Record((8, 216), (8, 216)).grow(:oak)
  expect two_lights.first.is_met_by(always_green) and not two_lights.is_met_by(always_green)
  expect two_lights.second.is_met_by(always_red) and not two_lights.is_met_by(always_red)
}

test "the Countess refuses a beetle that's one nanometer into orange by candle" {
  just_red = Record((14, 167), (16, 221)).grow(:oak)
  just_orange = Record((14, 167), (16, 222)).grow(:oak)
  expect sight.color(just_orange, Light { lamp: :window }).hue() == :green
  expect sight.color(just_orange, Light { lamp: :candle }).hue() == :orange
  expect request(3).is_met_by(just_red) and not request(3).is_met_by(just_orange)
}
