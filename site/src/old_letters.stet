// How edition 1 of the page made up its requests after the tenth. The games that it saved know
// those only by number, so nothing here may change.
import random
import ./lamps { Lamp, Light }
import ./layers { Record }
import ./requests { Request, observed }
import ./sight

// This is the most startling change among a dozen that really happen.
pub fn invented(number: Size, collector: Str, letter: Str) -> Request {
  claim result.is_met_by(result.example.grow(:oak))

  var rng = random.new(number)
  ideas = List.filled_by(12, _ => {
    example = Record(
      (rng.between(6, 14), rng.between(135, 190)),
      (rng.between(6, 14), rng.between(185, 260)),
    )
    lamps = rng.sample(Lamp.all, 2)
    first = observed(example, Light { lamp: lamps[0] })
    second = observed(example, Light { lamp: lamps[1], tilt: 10 * rng.between(3, 6) })
    Request { collector, letter, first, second, example }
  })

  ideas.max_by(strangeness) else panic("there are a dozen ideas")
}

// A change comes first if a diet that's a little wrong doesn't spoil it, since it's then fair.
fn strangeness(idea: Request) -> (Bool, Bool, Int) {
  is_fair = idea.is_met_by(idea.example.grow(:fern)) or idea.is_met_by(idea.example.grow(:clover))
  from = sight.color(idea.example.grow(:oak), idea.first.light)
  to = sight.color(idea.example.grow(:oak), idea.second.light)
  distance = (Int(from.red) - to.red).abs()
    + (Int(from.green) - to.green).abs()
    + (Int(from.blue) - to.blue).abs()
  (idea.first.hue != idea.second.hue, is_fair, distance)
}
