// A beetle's legs and antennae, and how they move.
import math { pi }
import ./space { Vector, ramp }

pub data Bone { from: Vector, to: Vector, width: F64 }

// `bend` is in degrees toward the head, from the bone before or else from straight out.
data Joint { bend: F64, length: F64, width: F64 }

// The bones of both sides, after the beetle has been alive for `seconds`.
pub fn bones(seconds: F64) -> List<Bone> {
  // The left side is half a stride behind the right.
  side(seconds, 0.0) + side(seconds, pi).map(mirrored)
}

fn mirrored(bone: Bone) -> Bone {
  Bone {
    ..bone,
    from: Vector { ..bone.from, x: -bone.from.x },
    to: Vector { ..bone.to, x: -bone.to.x },
  }
}

fn side(seconds: F64, lag: F64) -> List<Bone> {
  // A beetle mostly stands still, and now and then takes a few steps, three legs at a time.
  stride = 11.0 * ramp((seconds * 0.8).sin(), 0.5, 0.9) * (seconds * 8.0 + lag).sin()
  wave = 9.0 * (seconds * 1.7 + lag / 2.0).sin() + 4.0 * (seconds * 4.3 + lag).sin()
  leg(Vector { x: 0.2, y: 0.42, z: -0.05 }, 18.0 + stride, 48.0, 0.2)
    + leg(Vector { x: 0.29, y: 0.14, z: -0.05 }, 4.0 - stride, -52.0, 0.22)
    + leg(Vector { x: 0.29, y: -0.16, z: -0.05 }, -32.0 + stride, -46.0, 0.29)
    + antenna(wave)
}

fn leg(hip: Vector, swing: F64, knee: F64, shin: F64) -> List<Bone> {
  toe = Joint { bend: -knee / 12.0, length: 0.052, width: 0.034 }
  chain(hip, -0.22, [
    Joint { bend: swing, length: 0.27, width: 0.075 },
    Joint { bend: knee, length: shin, width: 0.042 },
    Joint { ..toe, bend: -knee / 2.5 },
    toe,
    toe,
    Joint { ..toe, length: 0.06, width: 0.016 },
  ])
}

fn antenna(wave: F64) -> List<Bone> {
  base = Joint { bend: 68.0 + wave, length: 0.11, width: 0.028 }
  bead = Joint { bend: wave / 6.0 - 6.0, length: 0.042, width: 0.022 }
  chain(Vector { x: 0.07, y: 0.74 }, 0.1, [base] + List.filled(8, bead))
}

fn chain(root: Vector, climb: F64, joints: [Joint]) -> List<Bone> {
  var linked = List<Bone>(), from = root, angle = 0.0
  for joint in joints {
    angle += joint.bend.to_radians()
    to = from + Vector { x: angle.cos(), y: angle.sin(), z: climb } * joint.length
    linked.push(Bone { from, to, width: joint.width })
    from = to
  }

  linked
}
