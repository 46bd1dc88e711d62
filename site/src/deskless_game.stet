// A game as editions 1 and 2 saved it, before there was a desk. This form is read, and never
// written. save.stet lists the editions.
import json { Json }
import ./beetle { Beetle, Larvae }
import ./collectors
import ./roster

pub type DesklessGame {
  pub readonly cabinet: List<Beetle>,
  pub readonly young: List<Beetle> = [],
  pub readonly larvae: Larvae? = none,
  // These went to the collectors, in the order of their requests.
  pub readonly delivered: List<Beetle> = [],
  pub readonly broods: Int = 0,
  pub readonly next_id: Int,
  // Edition 2 fixed this at its first offer.
  first_new_letter: Int? = none,
}
  // This is tested as the save is read, so that it makes a sound Game.
  claim roster.is_sound(@cabinet, @young, @larvae, @delivered, @next_id)

pub DesklessGame is Json { removed = ["last_released"] }

// A game from edition 1 keeps the letters in its album, and the one that was open.
pub fn DesklessGame.old_letter_count(self) -> Int {
  @first_new_letter else first_new_answer(@delivered) else (@delivered.size + 1)
}

// A tab that still had edition 1 dropped `first_new_letter` when it saved. That shows in the album,
// as a beetle that edition 1 would have refused.
fn first_new_answer(delivered: [Beetle]) -> Int? {
  for number, beetle in delivered {
    if not collectors.request_in_new_game(number).is_met_by(beetle.shell()) { continue }
    if not collectors.request_in_save(number, number + 1).is_met_by(beetle.shell()) {
      return number
    }
  }

  none
}
