import ./heredity

test "each request asks for a change of color that a beetle can really make" {
  asked = request(each(0..30))
  expect asked.is_met_by(asked.example.grow(:oak))
  expect asked.first.hue != asked.second.hue and asked.first.light != asked.second.light
}

test "one light out of two isn't enough" {
  two_lights = request(3)
  always_green = Record((8, 175), (8, 175)).grow(:oak)
  always_red = Record((8, 216), (8, 216)).grow(:oak)
  expect two_lights.first.is_met_by(always_green) and not two_lights.is_met_by(always_green)
  expect two_lights.second.is_met_by(always_red) and not two_lights.is_met_by(always_red)
}

test "the Countess refuses a beetle that's one nanometer into orange by candle" {
  just_red = Record((14, 167), (16, 221)).grow(:oak)
  just_orange = Record((14, 167), (16, 222)).grow(:oak)
  expect sight.color(just_orange, Light { lamp: :window }).hue() == :green
  expect sight.color(just_orange, Light { lamp: :candle }).hue() == :orange
  expect request(3).is_met_by(just_red) and not request(3).is_met_by(just_orange)
}

fn wishes_of(number: Size) -> Text {
  request(number).wishes().map(wish => wish.phrase()).join("; ")
}

// A saved album finds each request by its number, so a change here would relabel its beetles.
test wishes_of {
  0  => "green at the window; gold by candle"
  1  => "red at the window; green at the window, tilted 50°"
  2  => "blue at the window; red by candle"
  3  => "green at the window; red by candle"
  4  => "red by candle; violet under mercury"
  5  => "green at the window; black under sodium"
  6  => "rose at the window; gold by firefly"
  7  => "silver at the window; blue at dusk"
  8  => "violet under mercury; green by candle, tilted 50°"
  9  => "red at the window; green under mercury"
  10 => "violet at dusk; orange under sodium, tilted 40°"
  11 => "violet at dusk; green under mercury, tilted 60°"
  12 => "orange under sodium; blue at the window, tilted 50°"
  13 => "blue at dusk; orange under sodium, tilted 50°"
  14 => "gold at dusk; turquoise at the window, tilted 60°"
  15 => "gold by firefly; blue at dusk, tilted 60°"
}

test "at most 1 wild beetle in 100 meets the 16th request" {
  sixteenth = request(15)
  caught = List.filled_by(1000, heredity.wild)
  expect caught.count(record => sixteenth.is_met_by(record.grow(:oak))) <= 10
}

test "the 40th request isn't the 39th again" { expect wishes_of(39) != wishes_of(38) }
