// The saved game, and what the player is looking at.
import widgets/dialog
import widgets/toasts
import ./beetle { Beetle, Larvae, name_of }
import ./game { Meal, Parent, Refusal, Released }
import ./guineas { in_words }
import ./layers { Diet }
import ./requests { OpenLetter }
import ./save { new_seed, play }

pub live current = save.current
pub live old_letter_count = @current.old_letter_count
pub live purse = @current.purse()
pub live letters = @current.letters()

var chosen_number: Int? = none

pub live in_hand = @letters.first_where(letter => letter.number == @chosen_number) else @letters[0]
pub live request_number = @in_hand.number
pub live request = @in_hand.request

pub fn take_in_hand(number: Int) { @chosen_number = number }

// Or else the letter would come back into this hand when an earlier page started over.
task forget_answered_choice {
  run while @chosen_number is some(number) and number != @request_number

  @chosen_number = none
}

// A hint is for one request, so that the next isn't spoiled.
var hinted_number: Int? = none

pub live hint = if @hinted_number == @request_number {
  some(@request.example.grow(:oak))
} else {
  none
}

pub fn toggle_hint() {
  @hinted_number = if @hint is none { @request_number } else { none }
}

var inspected_id = 0

// If the beetle on the bench has gone, perhaps in another tab, another takes its place.
pub live inspected = @current.find(@inspected_id) else (@current.young + @current.cabinet).first()

pub fn inspect(id: Int) { @inspected_id = id }

var chosen_parents: List<Parent> = []

pub live parents = @chosen_parents.filter(parent => @current.find_parent(parent) is not none)
pub live pair = @parents.filter_map(parent => @current.find_parent(parent))

// A third choice replaces the first.
pub fn toggle_paired(parent: Parent) {
  others = @parents.filter(other => other != parent)
  @chosen_parents = if @parents.has(parent) { others } else { others + [parent] }
  if @chosen_parents.size > 2 { _ = @chosen_parents.remove(0) }
}

pub action breed() {
  skip if running

  [mother, father] = @parents else return
  lay_eggs(mother, father, []) catch refusal {
    :at_risk(named) = refusal else return explain(refusal)
    if await dialog.confirm(
      "Let {names(named)} fly off?",
      detail: "{merits(named)} Once the eggs are laid, there's no calling the young back.",
      accept: "Lay eggs anyway",
      is_destructive: true,
    ) {
      lay_eggs(mother, father, named) catch later { explain(later) }
    }
  }
}

pub fn lay_eggs(mother: Parent, father: Parent, given_up: [Beetle]) {
  seed = new_seed()
  play(it => it.breed(mother, father, seed, given_up: given_up))
  @chosen_parents = []
}

fn names(beetles: [Beetle]) -> Text {
  var others = beetles.map(beetle => beetle.name())
  last = others.pop() else panic("a question is about some beetle")
  if others.is_empty() { last } else { "{others.join(", ")} and {last}" }
}

fn merits(at_risk: [Beetle]) -> Text {
  at_risk
    .map(beetle => match beetle.origin {
      :gift => "{beetle.name()} is a collector's gift."
      else => "{beetle.name()} meets an open request."
    })
    .join(" ")
}

pub fn buy_loupe(shown: Larvae) {
  play(it => it.buy_loupe(shown)) catch refusal { explain(refusal) }
}

pub fn feed(hungry: Larvae, diet: Diet) {
  play(it => it.feed(hungry, diet)) catch refusal { return explain(refusal) }
  if @current.young.first() is some(eldest) { inspect(eldest.id) }
}

pub fn take_back(shown: Meal) {
  play(it => it.take_back(shown)) catch refusal { explain(refusal) }
}

pub fn keep(id: Int) {
  play(it => it.keep(id)) catch refusal { explain(refusal) }
}

// A new release takes the last one's Undo away, or the toasts would pile up over the cabinet.
pub action release(id: Int) {
  restart if running

  released = play(it => it.release(id)) catch refusal { return explain(refusal) }
  if await toasts.show_with_button("{name_of(id)} flies off.", "Undo") { recall(released) }
}

// If a beetle's place has been filled, it waits here while the player makes room.
pub var waiting: List<Released> = []

pub fn recall(released: Released) {
  play(it => it.recall(released)) catch refusal {
    if refusal == :cabinet_full and not @waiting.has(released) { return @waiting.push(released) }
    return explain(refusal)
  }

  stop_waiting(released)
}

pub fn stop_waiting(released: Released) { @waiting.retain(other => other != released) }

pub fn catch_wild() {
  seed = new_seed()
  caught = play(it => it.catch_wild(seed)) catch refusal { return explain(refusal) }
  inspect(caught.id)
}

pub data Sale { beetle: Beetle, answered: OpenLetter, gift: Beetle, arrived: OpenLetter }

// This is the latest offer that was accepted, until its thanks have been read.
pub var sale: Sale? = none

pub fn offer(id: Int) {
  shown = @in_hand
  gift = play(it => it.offer(id, shown)) catch refusal { return explain(refusal) }
  latest = @current.album.size - 1
  arrived = @letters.last() else panic("the desk is never bare")
  @sale = Sale { beetle: @current.album[latest].beetle, answered: shown, gift, arrived }
  inspect(gift.id)
}

pub fn read_next_letter() {
  @sale = none
  Window.scroll_into_view("desk")
}

pub action start_over() {
  skip if running

  detail = "Your cabinet, your nursery and your album will be emptied."
  if await dialog.confirm(
    "Begin a new game?",
    detail: detail,
    accept: "Release them all",
    is_destructive: true,
  ) {
    save.erase()
  }
}

// Nothing of a game outlasts it, whichever tab starts over, and however late this one hears.
task forget_erased_game {
  loop {
    seen = @current.serial
    await until @current.serial != seen
    if seen.lives_on_as(@current.serial) { continue }
    breed.stop()
    release.stop()
    (@chosen_number, @hinted_number, @inspected_id, @chosen_parents) = (none, none, 0, [])
    (@waiting, @sale) = ([], none)
  }
}

fn explain(refusal: Refusal) { toasts.show(reason(refusal), kind: :warning) }

table reason(refusal: Refusal) -> Text {
  :gone                  => "That beetle is no longer here."
  :same_beetle           => "It takes two beetles to breed."
  :nursery_busy          => "Feed the larvae that you have first."
  :no_larvae             => "Those larvae have already been fed."
  :cabinet_full          => "There isn't room in the cabinet. Release a beetle first."
  :wrong_colors          => "The collector hands it back. It has to be right under both lights."
  :letter_closed         => "That letter is no longer open. Read the new one first."
  :already_paid          => "You already have the loupe for those larvae."
  :too_dear(price, held) => "You can't afford that. It costs {in_words(price)}, and you have {held}."
  :at_risk(more)         => "No eggs were laid, since {names(more)} would now fly off. {merits(more)}"
  :meal_past             => "That meal has been taken back already, or new eggs have been laid."
  :adult_delivered(id)   => "The meal can't be taken back, since {name_of(id)} has gone to a collector."
  :adult_released(id)    => "The meal can't be taken back, since {name_of(id)} has flown off."
  :game_erased           => "That game has been erased. This is a new one."
}
