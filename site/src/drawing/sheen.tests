import ../lamps { Light }
import ../layers { Record }

fn gap(a: Color, b: Color) -> Int {
  max((Int(a.red) - b.red).abs(), max((Int(a.green) - b.green).abs(), (Int(a.blue) - b.blue).abs()))
}

const two_lights = Record((12, 166), (14, 220)).grow(:oak)

test "face on, a beetle is drawn in exactly the color that's judged" {
  lamp = each(Lamp.all)
  expect Sheen(two_lights, lamp).color(1.0, 1.0) == sight.color(two_lights, Light { lamp })
}

test "tilted, it's drawn in nearly that color" {
  light = Light { lamp: each(Lamp.all), tilt: each(10, 30, 40, 50, 60, 70) }
  drawn = Sheen(two_lights, light.lamp).color(F64(light.tilt).to_radians().cos(), 1.0)
  expect gap(drawn, sight.color(two_lights, light)) <= 12
}

test "shadows and highlights keep the hue" {
  expect Sheen(two_lights, :candle).color(1.0, each(0.4, 1.5, 9.0)).hue() == :red
}
