// What a collector asks for, and whether a shell meets it.
import ./hues { Hue }
import ./lamps { Lamp, Light, Tilt }
import ./layers { Record, Shell }
import ./sight

// A color that's wanted under one light.
pub data Wish { hue: Hue, light: Light }

pub fn Wish.new(hue: Hue, lamp: Lamp, tilt: Tilt = 0) -> Wish {
  Wish { hue, light: Light { lamp, tilt } }
}

// The wish that this record meets on oak.
pub fn observed(record: Record, light: Light) -> Wish {
  Wish { hue: sight.color(record.grow(:oak), light).hue(), light }
}

pub fn Wish.phrase(self) -> Text { "{@hue.name} {@light.phrase()}" }

pub fn Wish.is_met_by(self, shell: Shell) -> Bool { sight.color(shell, @light).hue() == @hue }

// The example is a record that meets both wishes on a diet of oak. It shows that the request can be
// met, and serves as the hint.
pub data Request {
  collector: Text,
  letter: Text,
  thanks: Text = "Accepted with delight",
  first: Wish,
  second: Wish,
  example: Record,
}

pub fn Request.wishes(self) -> List<Wish> { [@first, @second] }

pub fn Request.is_met_by(self, shell: Shell) -> Bool {
  @first.is_met_by(shell) and @second.is_met_by(shell)
}

pub const desk_places = 3

// A request on the desk. Two may have the same wishes, so it's the number that tells them apart.
pub data OpenLetter { key number: Size, request: Request }

// A request's number counts from 0 in the code and in a save, and from 1 on the page.
pub fn shown_number(number: Size) -> Int { number + 1 }

pub fn is_winner(shell: Shell, letters: [OpenLetter]) -> Bool {
  letters.any(letter => letter.request.is_met_by(shell))
}
