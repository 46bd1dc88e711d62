// What the loupe shows of a larva.
import ./hues { Color }
import ./layers { Diet, Record }
import ./requests { OpenLetter, Request }
import ./sight

// The adult's colors under the two lights of the letter in hand, and the numbers of the open
// requests that it would meet.
pub data Forecast { first: Color, second: Color, meets: List<Size> }

pub fn Forecast.new(
  larva: Record,
  diet: Diet,
  in_hand: Request,
  letters: [OpenLetter],
) -> Forecast {
  shell = larva.grow(diet)
  Forecast {
    first: sight.color(shell, in_hand.first.light),
    second: sight.color(shell, in_hand.second.light),
    meets: letters.filter(letter => letter.request.is_met_by(shell)).map(letter => letter.number),
  }
}

pub fn Forecast.is_winner(self) -> Bool { not @meets.is_empty() }
