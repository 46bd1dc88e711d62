import ../lamps { Light }
import ../layers { Record }
import ../sight

test "the purest silver is marked in the silver part, and not in the black" {
  color = sight.color(Record((8, 160), (7, 200)).grow(:oak), Light { lamp: :window })
  (x, y) = place(color)
  expect color.hue() == :silver and color_at(x, y).hue() == :silver
}

// Whether any of the pixels that touch the dot's middle is solid.
fn is_solid_at(pixels: [u8], dot: (F64, F64)) -> Bool {
  column = (center + radius * dot.0).to_int_clamped(1, size - 2)
  row = (center - radius * dot.1).to_int_clamped(1, size - 2)
  [-1, 0, 1].any(
    down => [-1, 0, 1].any(across => pixels[4 * (size * (row + down) + column + across) + 3] == 255)
  )
}

test "every color's dot lands in the part that's solid for its own word" {
  discs = Hue.all.map(disc)
  for red in 0..=255 by 5 {
    for green in 0..=255 by 5 {
      for blue in 0..=255 by 5 {
        color = Color { red: u8(red), green: u8(green), blue: u8(blue) }
        expect is_solid_at(discs[Int(color.hue())], place(color))
      }
    }
  }
}

// The paper is at its darkest at #e0d0ac.
test "the solid part stands out from the letter's paper" {
  for pixel in disc(each(Hue.all)).chunks(4) {
    darker = max(0xe0 - Int(pixel[0]), max(0xd0 - Int(pixel[1]), 0xac - Int(pixel[2])))
    expect pixel[3] < 255 or darker >= 40
  }
}
