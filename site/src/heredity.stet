// How two layer records make a third. Nothing here can see a diet or a grown shell.
import random { Rng }
import ./layers { Record, Stack, fewest_layers, most_layers, thickest, thinnest }

pub const brood_size = 6

// These are the most that a stack can drift in one generation.
const count_drift = 2
const thickness_drift = 8

pub fn brood(mother: Record, father: Record, seed: Int) -> List<Record> {
  claim result.size == brood_size
  claim every child in result { takes_after(child, mother, father) }

  var rng = random.new(seed)
  var children = List<Record>()
  for _ in 0..brood_size {
    outer = inherit(mother.outer, father.outer, edit rng)
    inner = inherit(mother.inner, father.inner, edit rng)
    children.push(Record { outer, inner })
  }

  children
}

// Most stacks come whole from one parent, so that two good stacks can meet in one child.
fn inherit(mother: Stack, father: Stack, edit rng: Rng) -> Stack {
  claim is_descended(result, mother, father)

  source = match rng.below(5) {
    0 | 1 => mother
    2 | 3 => father
    else => Stack {
      count: (mother.count + father.count) / 2,
      thickness: (mother.thickness + father.thickness) / 2,
    }
  }

  Stack {
    count: (source.count + drift(count_drift, edit rng)).clamp(fewest_layers, most_layers),
    thickness: (source.thickness + drift(thickness_drift, edit rng)).clamp(thinnest, thickest),
  }
}

// As with two dice, small changes are likelier than large ones.
fn drift(most: u8, edit rng: Rng) -> Int {
  half = Int(most) / 2
  rng.between(-half, half) + rng.between(-half, half)
}

pub spec fn takes_after(child: Record, mother: Record, father: Record) -> Bool {
  is_descended(child.outer, mother.outer, father.outer)
    and is_descended(child.inner, mother.inner, father.inner)
}

// A stack is within 2 layers and 8 nanometers of its mother's, its father's or their average.
spec fn is_descended(child: Stack, mother: Stack, father: Stack) -> Bool {
  is_near(child, mother.count, mother.thickness)
    or is_near(child, father.count, father.thickness)
    or is_near(child, (mother.count + father.count) / 2, (mother.thickness + father.thickness) / 2)
}

spec fn is_near(stack: Stack, count: Int, thickness: Int) -> Bool {
  -2 <= stack.count - count <= 2 and -8 <= stack.thickness - thickness <= 8
}

// A wild beetle's layers are of almost any thickness, but there are too few of them to be bright.
pub fn wild(seed: Int) -> Record {
  var rng = random.new(seed)
  Record((rng.between(2, 5), rng.between(135, 240)), (rng.between(2, 5), rng.between(135, 240)))
}
