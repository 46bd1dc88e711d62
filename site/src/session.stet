// What the player has chosen in this tab, and what's waiting for them there. None of it is saved.
import ./beetle { Beetle }
import ./game { Parent, Released }
import ./requests { OpenLetter }
import ./save

pub data Sale { beetle: Beetle, answered: OpenLetter, gift: Beetle, arrived: OpenLetter }

// All that a tab remembers of a game belongs in here, so that it's forgotten with the game.
data Memory {
  chosen_number: Int? = none,
  // A hint is for one request, so that the next isn't spoiled.
  hinted_number: Int? = none,
  inspected_id: Int = 0,
  chosen_parents: List<Parent> = [],
  // If a beetle's place has been filled, it waits here while the player makes room.
  waiting: List<Released> = [],
  // This is the latest offer that was accepted, until its thanks have been read.
  sale: Sale? = none,
}

var memory = Memory {}

pub fn forget_game() { @memory = Memory {} }

pub live in_hand =
  save.letters.first_where(letter => letter.number == @memory.chosen_number) else save.letters[0]

pub live request_number = @in_hand.number
pub live request = @in_hand.request

pub fn take_in_hand(number: Int) { @memory.chosen_number = number }

// Or else the letter would come back into this hand when an earlier edition started over.
task forget_answered_choice {
  run while @memory.chosen_number is some(number) and number != @request_number

  @memory.chosen_number = none
}

pub live hint = if @memory.hinted_number == @request_number {
  some(@request.example.grow(:oak))
} else {
  none
}

pub fn toggle_hint() {
  @memory.hinted_number = if @hint is none { @request_number } else { none }
}

// If the beetle on the bench has gone, perhaps in another tab, another takes its place.
pub live inspected =
  save.current.find(@memory.inspected_id) else (save.current.young + save.current.cabinet).first()

pub fn inspect(id: Int) { @memory.inspected_id = id }

pub live parents =
  @memory.chosen_parents.filter(parent => save.current.find_parent(parent) is not none)

pub live pair = @parents.filter_map(parent => save.current.find_parent(parent))

// A third choice replaces the first.
pub fn toggle_paired(parent: Parent) {
  others = @parents.filter(other => other != parent)
  @memory.chosen_parents = if @parents.has(parent) { others } else { others + [parent] }
  if @memory.chosen_parents.size > 2 { _ = @memory.chosen_parents.remove(0) }
}

pub fn clear_pair() { @memory.chosen_parents = [] }

pub live waiting = @memory.waiting

pub fn start_waiting(released: Released) { @memory.waiting.push(released) }

pub fn stop_waiting(released: Released) { @memory.waiting.retain(other => other != released) }

pub live sale = @memory.sale

pub fn show_thanks(sale: Sale) { @memory.sale = sale }

pub fn read_next_letter() {
  @memory.sale = none
  Window.scroll_into_view("desk")
}
