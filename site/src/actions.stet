// What each press does: it makes a move in the saved game, and tells the player if that's refused.
import widgets/dialog
import widgets/toasts
import ./beetle { Beetle, Larvae, name_of }
import ./game { Meal, Parent, Refusal, Released }
import ./layers { Diet }
import ./save { new_seed, play }
import ./session { Sale }
import ./wording { merits, names, reason }

pub action breed() {
  skip if running

  [mother, father] = session.parents else return
  lay_eggs(mother, father, []) catch refusal {
    :at_risk(named) = refusal else return explain(refusal)
    if await dialog.confirm(
      "Let {names(named)} fly off?",
      detail: "{merits(named)} Once the eggs are laid, there's no calling the young back.",
      accept: "Lay eggs anyway",
      is_destructive: true,
    ) {
      lay_eggs(mother, father, named) catch later { explain(later) }
    }
  }
}

pub fn lay_eggs(mother: Parent, father: Parent, given_up: [Beetle]) {
  seed = new_seed()
  play(it => it.breed(mother, father, seed, given_up: given_up))
  session.clear_pair()
}

pub fn buy_loupe(shown: Larvae) {
  play(it => it.buy_loupe(shown)) catch refusal { explain(refusal) }
}

pub fn feed(hungry: Larvae, diet: Diet) {
  play(it => it.feed(hungry, diet)) catch refusal { return explain(refusal) }
  if save.current.young.first() is some(eldest) { session.inspect(eldest.id) }
}

pub fn take_back(shown: Meal) {
  play(it => it.take_back(shown)) catch refusal { explain(refusal) }
}

pub fn keep(id: Int) {
  play(it => it.keep(id)) catch refusal { explain(refusal) }
}

// A new release takes the last one's Undo away, or the toasts would pile up over the cabinet.
pub action release(id: Int) {
  restart if running

  released = play(it => it.release(id)) catch refusal { return explain(refusal) }
  if await toasts.show_with_button("{name_of(id)} flies off.", "Undo") { recall(released) }
}

pub fn recall(released: Released) {
  play(it => it.recall(released)) catch refusal {
    if refusal == :cabinet_full and not session.waiting.has(released) {
      return session.start_waiting(released)
    }

    return explain(refusal)
  }

  session.stop_waiting(released)
}

pub fn catch_wild() {
  seed = new_seed()
  caught = play(it => it.catch_wild(seed)) catch refusal { return explain(refusal) }
  session.inspect(caught.id)
}

pub fn offer(id: Int) {
  shown = session.in_hand
  gift = play(it => it.offer(id, shown)) catch refusal { return explain(refusal) }
  delivered = save.current.album[save.current.album.size - 1].beetle
  arrived = save.letters.last() else panic("the desk is never bare")
  session.show_thanks(Sale { beetle: delivered, answered: shown, gift, arrived })
  session.inspect(gift.id)
}

pub action start_over() {
  skip if running

  detail = "Your cabinet, your nursery and your album will be emptied."
  if await dialog.confirm(
    "Begin a new game?",
    detail: detail,
    accept: "Release them all",
    is_destructive: true,
  ) {
    save.erase()
  }
}

// Nothing of a game outlasts it, whichever tab starts over, and however late this one hears.
task forget_erased_game {
  loop {
    seen = save.current.serial
    await until save.current.serial != seen
    if seen.lives_on_as(save.current.serial) { continue }
    breed.stop()
    release.stop()
    session.forget_game()
  }
}

fn explain(refusal: Refusal) { toasts.show(reason(refusal), kind: :warning) }
