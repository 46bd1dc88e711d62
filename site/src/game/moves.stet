// Every move that a player can make. One that's refused changes nothing.
part of game

// A parent that's still among the young moves to the cabinet, and the rest of them fly off. If
// those include winners or gifts that the player hasn't `given_up`, the refusal lists them.
pub fn Game.breed(edit self, mother: Parent, father: Parent, seed: Int, given_up: [Beetle] = []) {
  spec paired =
    (old @young).filter(beetle => mother == :own(beetle.id) or father == :own(beetle.id))
  spec has_both = old @find_parent(mother) is not none and old @find_parent(father) is not none
  spec is_ready = old @larvae is none and old @cabinet.size + paired.size <= 24
  spec cost = (if mother is :hired(_) { 3 } else { 0 }) + (if father is :hired(_) { 3 } else { 0 })
  spec can_lay = has_both and mother != father and is_ready and cost <= old @purse()
  spec leaving =
    (old @young).filter(beetle => mother != :own(beetle.id) and father != :own(beetle.id))
  spec missed =
    leaving.filter(beetle => is_prized(beetle, old @letters()) and not given_up.has(beetle))
  claim succeeds == (can_lay and missed.is_empty())
  claim if succeeds {
    @purse() == old @purse() - cost and cost == price_of([mother, father])
  }

  // The player is asked about just those beetles, and only if nothing else is in the way.
  claim (fails Refusal.at_risk(_)) == (can_lay and not missed.is_empty())
  claim if fails Refusal.at_risk(named) { named == missed }

  // No winner or gift is lost unless the player gave up that very beetle.
  claim every beetle in old @young {
    if is_prized(beetle, old @letters()) {
      @young.has(beetle) or @cabinet.has(beetle) or given_up.has(beetle)
    }
  }

  claim if fails { identical(self, old self) } else { @cabinet == old @cabinet + paired }
  claim if succeeds {
    is_brood_of(@larvae, old @find_parent(mother), old @find_parent(father), seed)
  }

  claim @album == old @album and @next_id == old @next_id and @broods == old @broods

  if @larvae is not none { fail Refusal.nursery_busy }
  if mother == father { fail Refusal.same_beetle }
  her = @find_parent(mother) else fail Refusal.gone
  him = @find_parent(father) else fail Refusal.gone
  price = price_of([mother, father])
  @check_purse(price)
  moving = @young.filter(beetle => mother == :own(beetle.id) or father == :own(beetle.id))
  if @cabinet.size + moving.size > cabinet_places { fail Refusal.cabinet_full }
  flying = @young.filter(beetle => mother != :own(beetle.id) and father != :own(beetle.id))
  letters = @letters()
  unasked = flying.filter(
    beetle => (beetle.origin == :gift or is_winner(beetle.shell(), letters))
      and not given_up.has(beetle)
  )
  if not unasked.is_empty() { fail Refusal.at_risk(unasked) }
  @cabinet += moving
  @young.clear()
  @meal = none
  @larvae = mate(her, him, seed)
  @spent += price
}

// The player was looking at the `shown` larvae, which another tab may have paid for or fed since.
pub fn Game.buy_loupe(edit self, shown: Larvae) {
  claim succeeds == (old @larvae == shown and not old @has_loupe and old @purse() >= 2)
  claim if fails { identical(self, old self) } else { @purse() == old @purse() - 2 }
  claim if succeeds {
    identical(self, Game { ..old self, has_loupe: true, spent: @spent })
  }

  if @larvae != shown { fail Refusal.no_larvae }
  if @has_loupe { fail Refusal.already_paid }
  @check_purse(loupe_price)
  @spent += loupe_price
  @has_loupe = true
}

// The diet was chosen for the `hungry` larvae, which another tab may have fed since.
pub fn Game.feed(edit self, hungry: Larvae, diet: Diet) {
  claim succeeds == (old @larvae == hungry)
  claim if fails { identical(self, old self) } else { @larvae is none }
  claim if succeeds { @young.map(adult => adult.record) == hungry.records }
  claim if succeeds { @young.all(adult => adult.diet == diet) }
  claim if succeeds { @young.all(adult => adult.id >= old @next_id) }
  claim @cabinet == old @cabinet and @album == old @album and @next_id >= old @next_id
  claim if succeeds { @broods == old @broods + 1 }
  claim if succeeds {
    @meal is some(meal)
      and (meal.larvae, meal.had_loupe) == (hungry, old @has_loupe)
      and meal.adult_ids == @young.map(adult => adult.id)
  }

  // The loupe never lies, whichever letter was in hand.
  claim every in_hand: Request {
    if succeeds and (old self).forecast(diet, in_hand) is some(foreseen) {
      foreseen.size == @young.size
        and every at, adult in @young { came_true(foreseen[at], adult, in_hand, @letters()) }
    }
  }

  if @larvae != hungry { fail Refusal.no_larvae }
  @young = hungry.raise(diet, @next_id)
  @meal = Meal { larvae: hungry, had_loupe: @has_loupe, adult_ids: @young.map(adult => adult.id) }
  @larvae = none
  @has_loupe = false
  @next_id += @young.size
  @broods += 1
}

// Every adult of the `shown` meal is a larva again, even if it was kept. Another tab may have taken
// that meal back since, or laid eggs.
pub fn Game.take_back(edit self, shown: Meal) {
  spec has_them_all = shown.adult_ids.all(id => old @find(id) is not none)
  claim succeeds == (old @meal == shown and has_them_all and old @purse() >= 1)
  claim if fails { identical(self, old self) } else { @purse() == old @purse() - 1 }
  claim if succeeds { @larvae == shown.larvae and @has_loupe == shown.had_loupe }
  claim if succeeds {
    @meal is none and @young.is_empty() and @broods == old @broods - 1
  }

  claim if succeeds {
    @cabinet == (old @cabinet).filter(one => not shown.adult_ids.has(one.id))
  }

  claim @album == old @album and @next_id == old @next_id

  // No beetle is both an adult and a larva, and none but the meal's own is lost.
  claim if succeeds {
    every id in shown.adult_ids { @find(id) is none and lacks(beetles_in(@album), id) }
  }

  claim every one in old @cabinet + old @young {
    @cabinet.has(one) or @young.has(one) or shown.adult_ids.has(one.id)
  }

  if @meal != shown { fail Refusal.meal_past }
  if shown.adult_ids.first_where(id => @find(id) is none) is some(missing) {
    if lacks(beetles_in(@album), missing) { fail Refusal.adult_released(missing) }
    fail Refusal.adult_delivered(missing)
  }

  @check_purse(take_back_price)
  @spent += take_back_price
  @cabinet.retain(one => not shown.adult_ids.has(one.id))
  @young.clear()
  @meal = none
  @larvae = shown.larvae
  @has_loupe = shown.had_loupe
  @broods -= 1
}

pub fn Game.keep(edit self, id: Int) {
  claim succeeds == (not lacks(old @young, id) and old @cabinet.size < 24)
  claim if fails { identical(self, old self) } else { @young == without(old @young, id) }
  claim if succeeds {
    old @find(id) is some(kept) and @cabinet == old @cabinet + [kept]
  }

  claim @larvae == old @larvae and @album == old @album and @next_id == old @next_id

  at = @young.find_where(beetle => beetle.id == id) else fail Refusal.gone
  if not @has_room() { fail Refusal.cabinet_full }
  @cabinet.push(@young.remove(at))
}

// What it takes to undo a release. Only a release makes one, and no later move can spoil it.
pub type Released { pub readonly beetle: Beetle, serial: Serial }

pub fn Game.release(edit self, id: Int) -> Released {
  claim fails == lacks(old @cabinet, id)
  claim if fails { identical(self, old self) }
  claim if succeeds {
    @cabinet == without(old @cabinet, id) and old @find(id) == result.beetle
  }

  claim @young == old @young and @larvae == old @larvae and @album == old @album
  claim @next_id == old @next_id
  claim if succeeds { result.serial == @serial }

  at = @cabinet.find_where(beetle => beetle.id == id) else fail Refusal.gone
  Released { beetle: @cabinet.remove(at), serial: @serial }
}

// Undoes a release.
pub fn Game.recall(edit self, released: Released) {
  spec wanted = released.beetle.id
  spec is_free =
    wanted < old @next_id and old @find(wanted) is none and lacks(beetles_in(old @album), wanted)
  claim succeeds == (released.serial == old @serial and is_free and old @cabinet.size < 24)
  claim if fails { identical(self, old self) }
  claim if succeeds { @cabinet == old @cabinet + [released.beetle] }
  claim @young == old @young and @larvae == old @larvae and @album == old @album
  claim @next_id == old @next_id

  if released.serial != @serial { fail Refusal.game_erased }
  id = released.beetle.id
  if id >= @next_id or not lacks(@cabinet + @young + beetles_in(@album), id) { fail Refusal.gone }
  if not @has_room() { fail Refusal.cabinet_full }
  @cabinet.push(released.beetle)
}

pub fn Game.catch_wild(edit self, seed: Int) -> Beetle {
  claim succeeds == (old @cabinet.size < 24)
  claim if fails { identical(self, old self) } else { @cabinet == old @cabinet + [result] }
  claim if succeeds { result.id >= old @next_id }
  claim @young == old @young and @larvae == old @larvae and @album == old @album

  if not @has_room() { fail Refusal.cabinet_full }
  caught = Beetle { id: @next_id, record: heredity.wild(seed) }
  @next_id += 1
  @cabinet.push(caught)
  caught
}

// The collector keeps the beetle, and sends a gift, which is the result. That goes in the cabinet
// if there's room, and otherwise waits among the young. The player was reading the `shown` letter,
// which another tab may have answered since.
pub fn Game.offer(edit self, id: Int, shown: OpenLetter) -> Beetle {
  // The album files it under this request.
  spec asked = collectors.request_in_save(shown.number, old @old_letter_count)
  spec is_open = (old @desk).has(shown.number) and shown.request == asked
  spec offered = old @find(id)
  claim succeeds == (is_open and offered is some(beetle) and shows_both_colors(beetle, asked))
  claim if succeeds {
    offered is some(beetle) and @album == old @album + [Delivery { number: shown.number, beetle }]
  }

  claim if fails { identical(self, old self) }

  claim if succeeds { @purse() == old @purse() + fee(shown.number) }

  // However an offer ends, the player has as many beetles to breed from as before.
  claim @cabinet.size + @young.size == old @cabinet.size + old @young.size

  // The one that was offered leaves, the gift arrives, and all the others stay where they were.
  claim if succeeds {
    @find(id) is none and @find(result.id) == result and result.id >= old @next_id
  }

  claim if succeeds {
    (cabinet, young) = (without(old @cabinet, id), without(old @young, id))
    if cabinet.size < 24 {
      @cabinet == cabinet + [result] and @young == young
    } else {
      @cabinet == cabinet and @young == young + [result]
    }
  }

  claim @larvae == old @larvae

  claim if succeeds {
    @desk == (old @desk).filter(number => number != shown.number) + [old @album.size + 3]
  }

  // The gift is a start on the letter that has just arrived, and never the answer to any.
  claim if succeeds {
    every letter in @letters() { not shows_both_colors(result, letter.request) }
  }

  claim if succeeds {
    result.record.inner.thickness == @letters()[2].request.example.inner.thickness
  }

  if not @letters().has(shown) { fail Refusal.letter_closed }
  chosen = @find(id) else fail Refusal.gone
  if not shown.request.is_met_by(chosen.shell()) { fail Refusal.wrong_colors }
  if @cabinet.find(chosen) is some(at) {
    proof removes_just_one(@cabinet, at, @next_id)
    proof removes_none(@young, id)
    _ = @cabinet.remove(at)
  } else {
    at = @young.find(chosen) else panic("it's in one list or the other")
    proof removes_just_one(@young, at, @next_id)
    proof removes_none(@cabinet, id)
    _ = @young.remove(at)
  }

  @desk.retain(number => number != shown.number)
  @desk.push(@album.size + desk_places)
  @album.push(Delivery { number: shown.number, beetle: chosen })

  // Without these steps, the proof that the album's ids differ needs a long search.
  prove lacks(beetles_in(old @album), id)
  prove beetles_in(@album) == beetles_in(old @album) + [chosen]
  prove has_good_ids(beetles_in(@album), @next_id)
  gift = Beetle { id: @next_id, record: head_start(@letters(), @album.size), origin: :gift }
  @next_id += 1
  if @has_room() { @cabinet.push(gift) } else { @young.push(gift) }
  gift
}

fn Game.check_purse(self, price: Int) {
  if price > @purse() { fail Refusal.too_dear(price, @purse()) }
}
