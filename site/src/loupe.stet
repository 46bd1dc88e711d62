// What the loupe shows of a larva.
import ./hues { Color }
import ./layers { Diet, Record }
import ./requests { OpenLetter, Request, is_winner }
import ./sight

// The adult's colors under the two lights of the letter in hand, and whether it would meet any.
pub data Forecast { first: Color, second: Color, is_winner: Bool }

pub fn Forecast.new(
  larva: Record,
  diet: Diet,
  in_hand: Request,
  letters: [OpenLetter],
) -> Forecast {
  shell = larva.grow(diet)
  Forecast {
    first: sight.color(shell, in_hand.first.light),
    second: sight.color(shell, in_hand.second.light),
    is_winner: is_winner(shell, letters),
  }
}
