// All that a player has, and every move that they can make.
import json { Json }
import ./beetle { Beetle, Larvae, mate }
import ./collectors
import ./earlier_game { EarlierGame }
import ./gifts { head_start }
import ./guineas { fee, hire_price, loupe_price, opening_purse, take_back_price }
import ./heredity
import ./layers { Diet, Record }
import ./loupe { Forecast }
import ./requests { OpenLetter, Request, desk_places, is_winner }
import ./roster { cabinet_places, has_good_ids, lacks, removes_just_one, removes_none, without }
import ./serial { Serial }
import ./sight

pub type Refusal =
  | gone
  | same_beetle
  | nursery_busy
  | no_larvae
  | cabinet_full
  | wrong_colors
  | letter_closed
  | already_paid
  | too_dear(price: Int, purse: Int)
  | at_risk(List<Beetle>)
  | meal_past
  | adult_delivered(id: Int)
  | adult_released(id: Int)
  | game_erased

// A beetle that went to a collector, and the number of the request that it answered.
pub data Delivery is Json { key number: Size, beetle: Beetle }

// The choice says whether to hire, so a beetle that's delivered meanwhile can't be hired by
// mistake.
pub type Parent = own(id: Int) | hired(Beetle)

pub fn price_of(parents: [Parent]) -> Int {
  hire_price * parents.count(parent => parent is :hired(_))
}

// What it takes to put the nursery back as it was. No id is given out twice, so the adults' ids
// tell one meal from another, even if the same larvae ate the same leaf.
pub data Meal is Json { larvae: Larvae, had_loupe: Bool, adult_ids: List<Int> }

pub type Game {
  pub readonly cabinet: List<Beetle>,
  // These are the latest brood's adults, which fly off when the next is laid unless they're kept.
  pub readonly young: List<Beetle> = [],
  pub readonly larvae: Larvae? = none,
  pub readonly has_loupe: Bool = false,
  // This is the latest meal, until it's taken back or the next eggs are laid.
  pub readonly meal: Meal? = none,
  // This is in order of delivery.
  pub readonly album: List<Delivery> = [],
  // These are the numbers of the open requests.
  desk: List<Size> = [0, 1, 2],
  // The purse isn't stored. It's worked out from the album and from this.
  spent: Int = 0,
  pub readonly broods: Int = 0,
  next_id: Int,
  // This many of the game's letters came from the first version of the page.
  pub readonly old_letter_count: Int = 0,
  pub readonly serial: Serial = Serial {},
}
  // allow(slow-guard): the album gains one beetle for each request that's met by hand.
  claim roster.is_sound(@cabinet, @young, @larvae, beetles_in(@album), @next_id)
  // Each request that has arrived is either open or answered, so the open ones are the three lowest
  // that are unanswered.
  claim @desk.size == 3 and @desk[0] < @desk[1] < @desk[2] < @album.size + 3
  // allow(slow-guard): the desk holds three.
  claim every entry in @album {
    entry.number < @album.size + 3 and not @desk.has(entry.number)
  }
  // allow(slow-guard): the album gains one entry for each request that's met by hand.
  claim every number in 0..@album.size + 3 { @desk.has(number) or is_answered(@album, number) }
  // No request is answered twice.
  // allow(slow-guard): the album gains one entry for each request that's met by hand.
  claim every at, entry in @album { not is_answered(@album[..at], entry.number) }
  // The album finds a request by its number and by this count, so no move can relabel an entry.
  claim every method {
    every at, entry in old @album { @album.get(at) == entry }
  }
  claim every method { @old_letter_count == old @old_letter_count }
  // The purse is never negative, and every move but these is free.
  claim 0 <= @spent <= opening_purse + earnings(@album)
  claim every method except [offer, buy_loupe, breed, take_back] { @purse() == old @purse() }
  // A loupe is for the larvae in the nursery, and lasts until they're fed.
  claim if @has_loupe { @larvae is not none }
  claim every method except [buy_loupe, feed, take_back] { @has_loupe == old @has_loupe }
  // Taking a meal back replaces no larvae.
  claim @larvae is none or @meal is none
  // Nor does it lose a gift, since one waits among the young only after an adult was delivered.
  // allow(slow-guard): a meal has one brood's adults, and so have the young.
  claim if @meal is some(meal) {
    @young.all(one => meal.adult_ids.has(one.id))
      or @album.any(entry => meal.adult_ids.has(entry.beetle.id))
  }
  claim every method except [breed, feed, take_back] {
    @meal == old @meal and @broods == old @broods
  }
  // No move makes it another game, so an erased game's serial never comes round again.
  claim every method { @serial.restarts == old @serial.restarts }
  claim every method { old @serial.lot is none or @serial.lot == old @serial.lot }

fn beetles_in(album: [Delivery]) -> List<Beetle> { album.map(entry => entry.beetle) }

fn is_answered(album: [Delivery], number: Int) -> Bool {
  album.any(entry => entry.number == number)
}

fn earnings(album: [Delivery]) -> Int { album.sum(entry => fee(entry.number)) }

pub Game is Json {
  is_saved = true
  version = 2
  fn upgrade(take earlier: EarlierGame) -> Game { Game.carried_over(earlier) }
}

pub fn Game.new() -> Game {
  claim result.purse() == 5 and result.album.is_empty()

  Game {
    cabinet: [
      Beetle { id: 0, record: Record((10, 172), (7, 208)) },
      Beetle { id: 1, record: Record((9, 157), (5, 150)) },
      Beetle { id: 2, record: Record((5, 200), (9, 194)) },
      Beetle { id: 3, record: Record((9, 141), (6, 175)) },
    ],
    next_id: 4,
  }
}

// The game that Start over puts in this one's place.
pub fn Game.successor(self) -> Game {
  claim result.serial.restarts > @serial.restarts
  claim result == Game { ..Game(), serial: result.serial }

  Game { ..Game(), serial: Serial { restarts: @serial.restarts + 1 } }
}

// This comes before each move, and only the first one's lot is kept.
pub fn Game.draw_lot(edit self, lot: Int) {
  claim @serial.lot is not none
  claim identical(self, Game { ..old self, serial: @serial })

  if @serial.lot is none { @serial.lot = lot }
}

fn Game.carried_over(earlier: EarlierGame) -> Game {
  claim result.cabinet == earlier.cabinet and result.young == earlier.young
  claim result.larvae == earlier.larvae and beetles_in(result.album) == earlier.delivered
  claim every at, entry in result.album { entry.number == at }
  claim result.spent == 0 and not result.has_loupe

  count = earlier.delivered.size
  Game {
    cabinet: earlier.cabinet,
    young: earlier.young,
    larvae: earlier.larvae,
    album: List.filled_by(count, number => Delivery { number, beetle: earlier.delivered[number] }),
    desk: [count, count + 1, count + 2],
    broods: earlier.broods,
    next_id: earlier.next_id,
    old_letter_count: earlier.old_letter_count(),
  }
}

pub fn Game.find(self, id: Int) -> Beetle? {
  claim if result is some(found) {
    found.id == id and (@cabinet.has(found) or @young.has(found))
  }

  claim if result is none {
    every beetle in @cabinet + @young { beetle.id != id }
  }

  (@cabinet + @young).first_where(beetle => beetle.id == id)
}

pub fn Game.find_parent(self, parent: Parent) -> Beetle? {
  claim if parent is :own(id) { result == @find(id) }
  claim if parent is :hired(wanted) {
    result == if @album.any(entry => entry.beetle == wanted) { some(wanted) } else { none }
  }

  // Nothing in the album can be had for free.
  claim if parent is :own(_) and result is some(found) { lacks(beetles_in(@album), found.id) }

  match parent {
    :own(id) => @find(id)
    :hired(wanted) => @album.first_where(entry => entry.beetle == wanted)?.beetle
  }
}

// The open letters, from the lowest number to the one that arrived last.
pub fn Game.letters(self) -> List<OpenLetter> {
  @desk.map(number => OpenLetter { number, request: collectors.sent(number, @old_letter_count) })
}

pub fn Game.purse(self) -> Int {
  claim result == 5 + @album.sum(entry => fee(entry.number)) - @spent and result >= 0

  opening_purse + earnings(@album) - @spent
}

pub fn Game.has_room(self) -> Bool { @cabinet.size < cabinet_places }

// A parent that's still among the young moves to the cabinet, and the rest of them fly off. If
// those include winners or gifts that the player hasn't `given_up`, the refusal lists them.
pub fn Game.breed(edit self, mother: Parent, father: Parent, seed: Int, given_up: [Beetle] = []) {
  spec paired =
    (old @young).filter(beetle => mother == :own(beetle.id) or father == :own(beetle.id))
  spec has_both = old @find_parent(mother) is not none and old @find_parent(father) is not none
  spec is_ready = old @larvae is none and old @cabinet.size + paired.size <= 24
  spec cost = (if mother is :hired(_) { 3 } else { 0 }) + (if father is :hired(_) { 3 } else { 0 })
  spec can_lay = has_both and mother != father and is_ready and cost <= old @purse()
  spec leaving =
    (old @young).filter(beetle => mother != :own(beetle.id) and father != :own(beetle.id))
  spec missed =
    leaving.filter(beetle => is_prized(beetle, old @letters()) and not given_up.has(beetle))
  claim succeeds == (can_lay and missed.is_empty())
  claim if succeeds {
    @purse() == old @purse() - cost and cost == price_of([mother, father])
  }

  // The player is asked about just those beetles, and only if nothing else is in the way.
  claim (fails Refusal.at_risk(_)) == (can_lay and not missed.is_empty())
  claim if fails Refusal.at_risk(named) { named == missed }

  // No winner or gift is lost unless the player gave up that very beetle.
  claim every beetle in old @young {
    if is_prized(beetle, old @letters()) {
      @young.has(beetle) or @cabinet.has(beetle) or given_up.has(beetle)
    }
  }

  claim if fails { identical(self, old self) } else { @cabinet == old @cabinet + paired }
  claim if succeeds {
    is_brood_of(@larvae, old @find_parent(mother), old @find_parent(father), seed)
  }

  claim every kept in old @cabinet { @cabinet.has(kept) }
  claim @album == old @album and @next_id == old @next_id and @broods == old @broods

  if @larvae is not none { fail Refusal.nursery_busy }
  if mother == father { fail Refusal.same_beetle }
  her = @find_parent(mother) else fail Refusal.gone
  him = @find_parent(father) else fail Refusal.gone
  price = price_of([mother, father])
  @check_purse(price)
  moving = @young.filter(beetle => mother == :own(beetle.id) or father == :own(beetle.id))
  if @cabinet.size + moving.size > cabinet_places { fail Refusal.cabinet_full }
  flying = @young.filter(beetle => mother != :own(beetle.id) and father != :own(beetle.id))
  letters = @letters()
  unasked = flying.filter(
    beetle => (beetle.origin == :gift or is_winner(beetle.shell(), letters))
      and not given_up.has(beetle)
  )
  if not unasked.is_empty() { fail Refusal.at_risk(unasked) }
  @cabinet += moving
  @young.clear()
  @meal = none
  @larvae = mate(her, him, seed)
  @spent += price
}

spec fn is_prized(beetle: Beetle, letters: [OpenLetter]) -> Bool {
  letters.any(letter => shows_both_colors(beetle, letter.request)) or beetle.origin == :gift
}

spec fn is_brood_of(larvae: Larvae?, mother: Beetle?, father: Beetle?, seed: Int) -> Bool {
  (some(brood), some(her), some(him)) = (larvae, mother, father) else return false
  brood.records == heredity.brood(her.record, him.record, seed)
    and (brood.mother, brood.father) == (her.id, him.id)
}

// The player was looking at the `shown` larvae, which another tab may have paid for or fed since.
pub fn Game.buy_loupe(edit self, shown: Larvae) {
  claim succeeds == (old @larvae == shown and not old @has_loupe and old @purse() >= 2)
  claim if fails { identical(self, old self) } else { @purse() == old @purse() - 2 }
  claim if succeeds {
    identical(self, Game { ..old self, has_loupe: true, spent: @spent })
  }

  if @larvae != shown { fail Refusal.no_larvae }
  if @has_loupe { fail Refusal.already_paid }
  @check_purse(loupe_price)
  @spent += loupe_price
  @has_loupe = true
}

fn Game.check_purse(self, price: Int) {
  if price > @purse() { fail Refusal.too_dear(price, @purse()) }
}

// What the loupe shows of each larva, if it has been bought.
pub fn Game.forecast(self, diet: Diet, in_hand: Request) -> List<Forecast>? {
  claim (result is not none) == @has_loupe

  if not @has_loupe { return none }
  hungry = try @larvae
  letters = @letters()
  hungry.records.map(larva => Forecast(larva, diet, in_hand, letters))
}

spec fn came_true(
  forecast: Forecast,
  adult: Beetle,
  in_hand: Request,
  letters: [OpenLetter],
) -> Bool {
  forecast.first == sight.color(adult.shell(), in_hand.first.light)
    and forecast.second == sight.color(adult.shell(), in_hand.second.light)
    and forecast.is_winner() == letters.any(letter => shows_both_colors(adult, letter.request))
    and forecast.meets
      == letters.filter(letter => shows_both_colors(adult, letter.request)).map(met => met.number)
}

// The diet was chosen for the `hungry` larvae, which another tab may have fed since.
pub fn Game.feed(edit self, hungry: Larvae, diet: Diet) {
  claim succeeds == (old @larvae == hungry)
  claim if fails { identical(self, old self) } else { @larvae is none }
  claim if succeeds { @young.map(adult => adult.record) == hungry.records }
  claim if succeeds { @young.all(adult => adult.diet == diet) }
  claim if succeeds { @young.all(adult => adult.id >= old @next_id) }
  claim @cabinet == old @cabinet and @album == old @album and @next_id >= old @next_id
  claim if succeeds { @broods == old @broods + 1 }
  claim if succeeds {
    @meal is some(meal)
      and (meal.larvae, meal.had_loupe) == (hungry, old @has_loupe)
      and meal.adult_ids == @young.map(adult => adult.id)
  }

  // The loupe never lies, whichever letter was in hand.
  claim every in_hand: Request {
    if succeeds and (old self).forecast(diet, in_hand) is some(foreseen) {
      foreseen.size == @young.size
        and every at, adult in @young { came_true(foreseen[at], adult, in_hand, @letters()) }
    }
  }

  if @larvae != hungry { fail Refusal.no_larvae }
  @young = hungry.raise(diet, @next_id)
  @meal = Meal { larvae: hungry, had_loupe: @has_loupe, adult_ids: @young.map(adult => adult.id) }
  @larvae = none
  @has_loupe = false
  @next_id += @young.size
  @broods += 1
}

// Every adult of the `shown` meal is a larva again, even if it was kept. Another tab may have taken
// that meal back since, or laid eggs.
pub fn Game.take_back(edit self, shown: Meal) {
  spec has_them_all = shown.adult_ids.all(id => old @find(id) is not none)
  claim succeeds == (old @meal == shown and has_them_all and old @purse() >= 1)
  claim if fails { identical(self, old self) } else { @purse() == old @purse() - 1 }
  claim if succeeds { @larvae == shown.larvae and @has_loupe == shown.had_loupe }
  claim if succeeds {
    @meal is none and @young.is_empty() and @broods == old @broods - 1
  }

  claim if succeeds {
    @cabinet == (old @cabinet).filter(one => not shown.adult_ids.has(one.id))
  }

  claim @album == old @album and @next_id == old @next_id

  // No beetle is both an adult and a larva, and none but the meal's own is lost.
  claim if succeeds {
    every id in shown.adult_ids { @find(id) is none and lacks(beetles_in(@album), id) }
  }

  claim every one in old @cabinet + old @young {
    @cabinet.has(one) or @young.has(one) or shown.adult_ids.has(one.id)
  }

  if @meal != shown { fail Refusal.meal_past }
  if shown.adult_ids.first_where(id => @find(id) is none) is some(missing) {
    if lacks(beetles_in(@album), missing) { fail Refusal.adult_released(missing) }
    fail Refusal.adult_delivered(missing)
  }

  @check_purse(take_back_price)
  @spent += take_back_price
  @cabinet.retain(one => not shown.adult_ids.has(one.id))
  @young.clear()
  @meal = none
  @larvae = shown.larvae
  @has_loupe = shown.had_loupe
  @broods -= 1
}

// The `later` game is any in which the wrong meal is still the latest, whatever was played since.
pub proof fn wrong_leaf_leaves_no_trace(before: Game, wrong: Diet, later: Game, right: Diet) {
  claim if after_feeding(before, wrong)?.meal is some(meal)
      and after_taking_back(later, meal) is some(restored) {
    after_feeding(restored, right) is some(again)
      and after_feeding(before, right) is some(direct)
      and again.young.size == direct.young.size
      and every at, adult in again.young { is_alike(adult, direct.young[at]) }
  }
}

spec fn after_feeding(game: Game, diet: Diet) -> Game? {
  var fed = game
  fed.feed(try game.larvae, diet) catch _ { return none }
  fed
}

spec fn after_taking_back(game: Game, meal: Meal) -> Game? {
  var restored = game
  restored.take_back(meal) catch _ { return none }
  restored
}

// Every color is worked out from the shell.
spec fn is_alike(one: Beetle, other: Beetle) -> Bool {
  one.record == other.record and one.shell() == other.shell()
}

pub fn Game.keep(edit self, id: Int) {
  claim succeeds == (not lacks(old @young, id) and old @cabinet.size < 24)
  claim if fails { identical(self, old self) } else { @young == without(old @young, id) }
  claim if succeeds {
    old @find(id) is some(kept) and @cabinet == old @cabinet + [kept]
  }

  claim @larvae == old @larvae and @album == old @album and @next_id == old @next_id

  at = @young.find_where(beetle => beetle.id == id) else fail Refusal.gone
  if not @has_room() { fail Refusal.cabinet_full }
  @cabinet.push(@young.remove(at))
}

// What it takes to undo a release. Only a release makes one, and no later move can spoil it.
pub type Released { pub readonly beetle: Beetle, serial: Serial }

pub fn Game.release(edit self, id: Int) -> Released {
  claim fails == lacks(old @cabinet, id)
  claim if fails { identical(self, old self) }
  claim if succeeds {
    @cabinet == without(old @cabinet, id) and old @find(id) == result.beetle
  }

  claim @young == old @young and @larvae == old @larvae and @album == old @album
  claim @next_id == old @next_id
  claim if succeeds { result.serial == @serial }

  at = @cabinet.find_where(beetle => beetle.id == id) else fail Refusal.gone
  Released { beetle: @cabinet.remove(at), serial: @serial }
}

// Undoes a release.
pub fn Game.recall(edit self, released: Released) {
  spec wanted = released.beetle.id
  spec is_free =
    wanted < old @next_id and old @find(wanted) is none and lacks(beetles_in(old @album), wanted)
  claim succeeds == (released.serial == old @serial and is_free and old @cabinet.size < 24)
  claim if fails { identical(self, old self) }
  claim if succeeds { @cabinet == old @cabinet + [released.beetle] }
  claim @young == old @young and @larvae == old @larvae and @album == old @album
  claim @next_id == old @next_id

  if released.serial != @serial { fail Refusal.game_erased }
  id = released.beetle.id
  if id >= @next_id or not lacks(@cabinet + @young + beetles_in(@album), id) { fail Refusal.gone }
  if not @has_room() { fail Refusal.cabinet_full }
  @cabinet.push(released.beetle)
}

// The `later` game is any that's played after this one was erased, however many came between.
pub proof fn erased_beetle_never_returns(erased: Game, id: Int, later: Game) {
  claim if later.serial.restarts >= erased.successor().serial.restarts {
    not comes_back(erased, id, later)
  }
}

spec fn comes_back(from: Game, id: Int, to: Game) -> Bool {
  var left = from, joined = to
  released = left.release(id) catch _ { return false }
  joined.recall(released) catch _ { return false }
  true
}

pub fn Game.catch_wild(edit self, seed: Int) -> Beetle {
  claim succeeds == (old @cabinet.size < 24)
  claim if fails { identical(self, old self) } else { @cabinet == old @cabinet + [result] }
  claim if succeeds { result.id >= old @next_id }
  claim @young == old @young and @larvae == old @larvae and @album == old @album

  if not @has_room() { fail Refusal.cabinet_full }
  caught = Beetle { id: @next_id, record: heredity.wild(seed) }
  @next_id += 1
  @cabinet.push(caught)
  caught
}

// The collector keeps the beetle, and sends a gift, which is the result. That goes in the cabinet
// if there's room, and otherwise waits among the young. The player was reading the `shown` letter,
// which another tab may have answered since.
pub fn Game.offer(edit self, id: Int, shown: OpenLetter) -> Beetle {
  // The album files it under this request.
  spec asked = collectors.sent(shown.number, old @old_letter_count)
  spec is_open = (old @desk).has(shown.number) and shown.request == asked
  spec offered = old @find(id)
  claim succeeds == (is_open and offered is some(beetle) and shows_both_colors(beetle, asked))
  claim if succeeds {
    offered is some(beetle) and @album == old @album + [Delivery { number: shown.number, beetle }]
  }

  claim if fails { identical(self, old self) }

  claim if succeeds { @purse() == old @purse() + fee(shown.number) }

  // However an offer ends, the player has as many beetles to breed from as before.
  claim @cabinet.size + @young.size == old @cabinet.size + old @young.size

  // The one that was offered leaves, the gift arrives, and all the others stay where they were.
  claim if succeeds {
    @find(id) is none and @find(result.id) == result and result.id >= old @next_id
  }

  claim if succeeds {
    (cabinet, young) = (without(old @cabinet, id), without(old @young, id))
    if cabinet.size < 24 {
      @cabinet == cabinet + [result] and @young == young
    } else {
      @cabinet == cabinet and @young == young + [result]
    }
  }

  claim @larvae == old @larvae

  claim if succeeds {
    @desk == (old @desk).filter(number => number != shown.number) + [old @album.size + 3]
  }

  // The gift is a start on the letter that has just arrived, and never the answer to any.
  claim if succeeds {
    every letter in @letters() { not shows_both_colors(result, letter.request) }
  }

  claim if succeeds {
    result.record.inner.thickness == @letters()[2].request.example.inner.thickness
  }

  if not @letters().has(shown) { fail Refusal.letter_closed }
  chosen = @find(id) else fail Refusal.gone
  if not shown.request.is_met_by(chosen.shell()) { fail Refusal.wrong_colors }
  if @cabinet.find(chosen) is some(at) {
    proof removes_just_one(@cabinet, at, @next_id)
    proof removes_none(@young, id)
    _ = @cabinet.remove(at)
  } else {
    at = @young.find(chosen) else panic("it's in one list or the other")
    proof removes_just_one(@young, at, @next_id)
    proof removes_none(@cabinet, id)
    _ = @young.remove(at)
  }

  @desk.retain(number => number != shown.number)
  @desk.push(@album.size + desk_places)
  @album.push(Delivery { number: shown.number, beetle: chosen })

  // Without these steps, the proof that the album's ids differ needs a long search.
  prove lacks(beetles_in(old @album), id)
  prove beetles_in(@album) == beetles_in(old @album) + [chosen]
  prove has_good_ids(beetles_in(@album), @next_id)
  gift = Beetle { id: @next_id, record: head_start(@letters(), @album.size), origin: :gift }
  @next_id += 1
  if @has_room() { @cabinet.push(gift) } else { @young.push(gift) }
  gift
}

spec fn shows_both_colors(beetle: Beetle, request: Request) -> Bool {
  shell = beetle.record.grow(beetle.diet)
  sight.color(shell, request.first.light).hue() == request.first.hue
    and sight.color(shell, request.second.light).hue() == request.second.hue
}
