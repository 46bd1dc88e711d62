// Paints a beetle's body a pixel at a time, since each pixel sees the shell at its own angle.
import ./anatomy { Mesh, Plate, Vertex }
import ./gloss
import ./sheen { Sheen }
import ./space { Axes, Vector }

// A picture reaches this far from the beetle's center, which leaves room for its legs.
pub const reach = 1.2

// `spot` and `normal` are on the beetle. `pixel` is in the picture, with z toward the viewer.
data Corner { spot: Vector, normal: Vector, pixel: Vector }

type Picture { size: Size, axes: Axes, sheen: Sheen, pixels: List<u8>, depths: List<F64> }

// Returns a square picture, with bytes for the red, green, blue and alpha of each pixel.
pub fn paint(meshes: [Mesh], sheen: Sheen, axes: Axes, size: Size) -> List<u8> {
  var picture = Picture {
    size,
    axes,
    sheen,
    pixels: List.filled(size * size * 4, u8(0)),
    depths: List.filled(size * size, -reach),
  }

  for mesh in meshes { picture.add_mesh(mesh) }
  take picture.pixels
}

fn Picture.add_mesh(edit self, mesh: Mesh) {
  rings = mesh.rings.map(ring => ring.map(vertex => @corner(vertex)))
  for strip in 1..rings.size {
    above = rings[strip - 1]
    below = rings[strip]
    for i in 1..above.size {
      @add_triangle(mesh.plate, above[i - 1], above[i], below[i - 1])
      @add_triangle(mesh.plate, above[i], below[i], below[i - 1])
    }
  }
}

fn Picture.corner(self, vertex: Vertex) -> Corner {
  half = F64(@size) / 2.0
  seen = @axes.place(vertex.spot)
  pixel = Vector { x: half + half * seen.x / reach, y: half - half * seen.y / reach, z: seen.z }
  Corner { spot: vertex.spot, normal: vertex.normal, pixel }
}

// This is twice the area of a triangle, and is negative if its corners run counterclockwise.
fn area(a: Vector, b: Vector, x: F64, y: F64) -> F64 {
  (b.x - a.x) * (y - a.y) - (b.y - a.y) * (x - a.x)
}

fn Picture.add_triangle(edit self, plate: Plate, a: Corner, b: Corner, c: Corner) {
  whole = area(a.pixel, b.pixel, c.pixel.x, c.pixel.y)
  if whole <= 0.0 { return }  // It faces away.

  (left, right) = @span(a.pixel.x, b.pixel.x, c.pixel.x)
  (top, bottom) = @span(a.pixel.y, b.pixel.y, c.pixel.y)
  for row in top..=bottom {
    for column in left..=right {
      (x, y) = (F64(column) + 0.5, F64(row) + 0.5)
      of_a = area(b.pixel, c.pixel, x, y) / whole
      of_b = area(c.pixel, a.pixel, x, y) / whole
      of_c = area(a.pixel, b.pixel, x, y) / whole
      if of_a < 0.0 or of_b < 0.0 or of_c < 0.0 { continue }
      at = row * @size + column
      depth = a.pixel.z * of_a + b.pixel.z * of_b + c.pixel.z * of_c
      if depth <= @depths[at] { continue }
      @depths[at] = depth
      spot = a.spot * of_a + b.spot * of_b + c.spot * of_c
      normal = a.normal * of_a + b.normal * of_b + c.normal * of_c
      color = gloss.color(plate, spot, normal, @axes, @sheen)
      @pixels[4 * at] = color.red
      @pixels[4 * at + 1] = color.green
      @pixels[4 * at + 2] = color.blue
      @pixels[4 * at + 3] = 255
    }
  }
}

// The first and last pixels that three coordinates touch.
fn Picture.span(self, a: F64, b: F64, c: F64) -> (Int, Int) {
  (min(a, min(b, c)).to_int_clamped(0, @size - 1), max(a, max(b, c)).to_int_clamped(0, @size - 1))
}
