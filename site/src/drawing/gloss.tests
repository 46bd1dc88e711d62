import ../lamps { Tilt }
import ../layers { Record }
import ../testing/shades { is_shade_between }
import ./space { Lean }

type Heading = Int where 0 <= it <= 6

const up = Vector { z: 1.0 }

// A pit or a groove turns the surface by up to 12°.
test "every part has the shell's color for the angle that it's seen at" (
  record: Record,
  lamp: Lamp,
  tilt: Tilt,
  heading: Heading,
) {
  set_time_limit(120s)
  sheen = Sheen(record.grow(:oak), lamp)
  axes = Lean { degrees: F64(tilt), heading: F64(heading) }.axes()
  for mesh in anatomy.meshes() {
    for ring in mesh.rings {
      for vertex in ring {
        degrees = axes.place(vertex.normal).z.clamp(-1.0, 1.0).acos().to_degrees()
        if degrees > 90.0 { continue }
        drawn = color(mesh.plate, vertex.spot, vertex.normal, axes, sheen)
        expect is_shade_between(drawn, sheen, degrees - 12.0, degrees + 12.0)
      }
    }
  }
}

// Between two grooves there's only the grain, which turns the surface by up to 1.5°.
test "the top of the back is seen at the tilt that's judged" (
  record: Record,
  lamp: Lamp,
  tilt: Tilt,
  heading: Heading,
) {
  sheen = Sheen(record.grow(:oak), lamp)
  axes = Lean { degrees: F64(tilt), heading: F64(heading) }.axes()
  drawn = color(:wing_cases, Vector { x: 1.0 / 30.0 }, up, axes, sheen)
  expect is_shade_between(drawn, sheen, F64(tilt) - 1.5, F64(tilt) + 1.5)
}

test "no part is gray, and even the eyes turn from green to red" {
  plate = each(Plate.all)
  shell = Record((12, 166), (14, 220)).grow(:oak)
  axes = Lean { degrees: 0.0, heading: 0.0 }.axes()
  by_day = color(plate, Vector { x: 0.1 }, up, axes, Sheen(shell, :window))
  by_night = color(plate, Vector { x: 0.1 }, up, axes, Sheen(shell, :candle))
  expect by_day.green > max(by_day.red, by_day.blue)
  expect by_night.red > max(by_night.green, by_night.blue)
}
