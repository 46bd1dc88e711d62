// The shape of a beetle's body, which is the same for all of them.
import math { pi, tau }
import ./space { Vector }

pub type Plate = wing_cases | thorax | head | eye

// One end of a segment. A taper of 1 is round, and a smaller one is squarer.
data End { length: F64, taper: F64 }

// A segment is a flattened egg, which is widest at its center. The flatter it is, the more of it
// shows the color that a collector judges.
type Segment { plate: Plate, center: Vector, half_width: F64, height: F64, front: End, rear: End }

fn eye(x: F64) -> Segment {
  end = End { length: 0.062, taper: 1.0 }
  Segment {
    plate: :eye,
    center: Vector { x, y: 0.655, z: 0.02 },
    half_width: 0.045,
    height: 0.05,
    front: end,
    rear: end,
  }
}

const segments: List<Segment> = [
  Segment {
    plate: :wing_cases,
    center: Vector {},
    half_width: 0.41,
    height: 0.125,
    front: End { length: 0.27, taper: 0.5 },
    rear: End { length: 0.92, taper: 1.0 },
  },
  Segment {
    plate: :thorax,
    center: Vector { y: 0.35 },
    half_width: 0.335,
    height: 0.105,
    front: End { length: 0.26, taper: 0.75 },
    rear: End { length: 0.11, taper: 0.55 },
  },
  Segment {
    plate: :head,
    center: Vector { y: 0.62 },
    half_width: 0.165,
    height: 0.065,
    front: End { length: 0.17, taper: 0.85 },
    rear: End { length: 0.1, taper: 0.8 },
  },
  eye(-0.15),
  eye(0.15),
]

// `along` runs from 0 at the front to 1 at the rear, and `around` is in turns from the top.
fn Segment.point(self, along: F64, around: F64) -> Vector {
  end = if along < 0.5 { @front } else { @rear }
  girth = (along * pi).sin().abs().pow(end.taper)
  @center + Vector {
    x: @half_width * girth * (around * tau).sin(),
    y: end.length * (along * pi).cos(),
    z: @height * girth * (around * tau).cos(),
  }
}

fn Segment.normal(self, along: F64, around: F64) -> Vector {
  // A tip is a single point, so its slope is taken from just beside it.
  near = along.clamp(0.002, 0.997)
  here = @point(near, around)
  (@point(near + 0.001, around) - here).cross(@point(near, around + 0.001) - here).unit()
}

// A segment is cut into this many strips each way.
const strips = 36

pub data Vertex { spot: Vector, normal: Vector }

// The rings go from the front to the rear, and each ends where it began.
pub data Mesh { plate: Plate, rings: List<List<Vertex>> }

pub fn meshes() -> List<Mesh> {
  segments.map(segment => {
    rings = List.filled_by(strips + 1, strip => segment.ring(F64(strip) / F64(strips)))
    Mesh { plate: segment.plate, rings }
  })
}

fn Segment.ring(self, along: F64) -> List<Vertex> {
  List.filled_by(strips + 1, strip => {
    around = F64(strip % strips) / F64(strips)
    Vertex { spot: @point(along, around), normal: @normal(along, around) }
  })
}
