import ../lamps { Light }
import ../layers { Record }
import ../sight

test "the purest silver is marked in the silver part, and not in the black" {
  color = sight.color(Record((8, 160), (7, 200)).grow(:oak), Light { lamp: :window })
  (x, y) = place(color)
  expect color.hue() == :silver and color_at(x, y).hue() == :silver
}
