// A game as it was saved before there was a desk. This page reads those, and never writes one.
import json { Json }
import ./beetle { Beetle, Larvae }
import ./collectors
import ./roster

pub type EarlierGame {
  pub readonly cabinet: List<Beetle>,
  pub readonly young: List<Beetle> = [],
  pub readonly larvae: Larvae? = none,
  // These went to the collectors, in the order of their requests.
  pub readonly delivered: List<Beetle> = [],
  pub readonly broods: Int = 0,
  pub readonly next_id: Int,
  // The second version of the page fixed this at its first offer.
  first_new_letter: Int? = none,
}
  // This is tested as the save is read, so that it makes a sound Game.
  claim roster.is_sound(@cabinet, @young, @larvae, @delivered, @next_id)

pub EarlierGame is Json { removed = ["last_released"] }

// A game from the first version keeps the letters in its album, and the one that was open.
pub fn EarlierGame.old_letter_count(self) -> Int {
  @first_new_letter else first_new_answer(@delivered) else (@delivered.size + 1)
}

// A tab that still had the first version dropped `first_new_letter` when it saved. That shows in
// the album, as a beetle that the first version would have refused.
fn first_new_answer(delivered: [Beetle]) -> Int? {
  for number, beetle in delivered {
    if not collectors.request(number).is_met_by(beetle.shell()) { continue }
    if not collectors.sent(number, number + 1).is_met_by(beetle.shell()) { return number }
  }

  none
}
