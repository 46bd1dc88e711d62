// What a beetle inherits, what it eats, and the shell that grows from the two.
import json { Json }

pub const fewest_layers = 2
pub const most_layers = 24
pub const thinnest = 125
pub const thickest = 280

pub type LayerCount = Int where fewest_layers <= it <= most_layers

// One layer's thickness, in nanometers.
pub type Thickness = Int where thinnest <= it <= thickest

pub data Stack is Json { count: LayerCount, thickness: Thickness }

// The layer record, which is all that a parent passes on.
pub data Record is Json { outer: Stack, inner: Stack }

// Each stack is given as its count and its thickness.
pub fn Record.new(outer: (LayerCount, Thickness), inner: (LayerCount, Thickness)) -> Record {
  Record {
    outer: Stack { count: outer.0, thickness: outer.1 },
    inner: Stack { count: inner.0, thickness: inner.1 },
  }
}

pub table Diet | label: Str | stretch_percent: Int {
  lichen       | "Lichen"   | -4
  fern         | "Fern"     | -2
  oak          | "Oak"      | 0
  clover       | "Clover"   | 2
  fig          | "Fig"      | 4
}

pub Diet is Json

// A stack as it grew. It has a type of its own, so that it can't be put in a record by mistake.
pub data GrownStack { count: LayerCount, picometers: Int }

pub fn GrownStack.nanometers(self) -> F64 { F64(@picometers) / 1000.0 }

pub data Shell { outer: GrownStack, inner: GrownStack }

pub fn Record.grow(self, diet: Diet) -> Shell {
  claim is_stretched_by(diet, @outer, result.outer) and is_stretched_by(diet, @inner, result.inner)

  Shell { outer: @outer.grow(diet), inner: @inner.grow(diet) }
}

fn Stack.grow(self, diet: Diet) -> GrownStack {
  GrownStack { count: @count, picometers: @thickness * 10 * (100 + diet.stretch_percent) }
}

// No layer is added or lost, and each changes by just what the diet says, which is at most 4%.
spec fn is_stretched_by(diet: Diet, stack: Stack, grown: GrownStack) -> Bool {
  thousandths = match diet {
    :lichen => 960
    :fern => 980
    :oak => 1000
    :clover => 1020
    :fig => 1040
  }

  grown.count == stack.count and grown.picometers == stack.thickness * thousandths
}

expect Record((8, 200), (3, 150)).grow(:fig).outer.nanometers() == 208.0
expect Record((8, 200), (3, 150)).grow(:fern).inner.nanometers() == 147.0
