import ../lamps { Light, Tilt, steepest_tilt }
import ../layers { Diet, Record }
import ../testing/shades { is_shade_of }

fn Sheen.at(self, degrees: F64, shade: F64 = 1.0) -> Color {
  @color(degrees.to_radians().cos(), shade)
}

fn expect_drawn_as_judged(shell: Shell, lamp: Lamp) {
  sheen = Sheen(shell, lamp)
  for tilt in 0..=steepest_tilt {
    expect sheen.at(F64(tilt)) == sight.color(shell, Light { lamp, tilt })
  }
}

const two_lights = Record((12, 166), (14, 220)).grow(:oak)

test "at every tilt, a shell is drawn in exactly the color that's judged" (
  record: Record,
  diet: Diet,
  lamp: Lamp,
) {
  expect_drawn_as_judged(record.grow(diet), lamp)
}

// All but the first were once drawn from 29 to 64 levels away from the judged color.
test "so are the shells whose color changes most sharply with the tilt" {
  shell = each(
    two_lights,
    Record((12, 132), (13, 204)).grow(:oak),
    Record((15, 208), (24, 204)).grow(:fern),
    Record((19, 217), (23, 217)).grow(:clover),
    Record((20, 252), (20, 218)).grow(:clover),
  )
  expect_drawn_as_judged(shell, each(Lamp.all))
}

fn is_a_quarter_along(level: u8, from: u8, to: u8) -> Bool {
  (4 * Int(level) - (3 * Int(from) + to)).abs() <= 2
}

test "between two whole degrees, all the way to edge on, their colors are blended" {
  lamp = each(Lamp.all)
  sheen = Sheen(two_lights, lamp)
  for degrees in 0..90 {
    from = sight.shine(two_lights, lamp, F64(degrees)).on_screen()
    to = sight.shine(two_lights, lamp, F64(degrees + 1)).on_screen()
    drawn = sheen.at(F64(degrees) + 0.25)
    expect is_a_quarter_along(drawn.red, from.red, to.red)
    expect is_a_quarter_along(drawn.green, from.green, to.green)
    expect is_a_quarter_along(drawn.blue, from.blue, to.blue)
  }
}

test "shadows and highlights keep the hue" {
  expect Sheen(two_lights, :candle).color(1.0, each(0.4, 1.5, 9.0)).hue() == :red
}

test "on any shell, they only darken or pale the color" (record: Record, lamp: Lamp, tilt: Tilt) {
  sheen = Sheen(record.grow(:oak), lamp)
  for shade in [0.02, 0.4, 0.85, 1.5, 2.4, 9.0] {
    expect is_shade_of(sheen.at(F64(tilt), shade: shade), sheen.at(F64(tilt)))
  }
}

fn amber_in(shade: F64) -> Text {
  amber = Color { red: 200, green: 100, blue: 0 }
  Sheen { lamp: :window, colors: List.filled(edge_on + 1, amber) }.color(1.0, shade).css()
}

// A highlight pales only once a channel is full, and never turns white.
test amber_in {
  0.4   => "rgb(80 40 0)"
  1.2   => "rgb(240 120 0)"
  1.7   => "rgb(255 170 85)"
  100.0 => "rgb(255 204 153)"
}
