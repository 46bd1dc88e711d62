// All that a player has, and the rules that it always keeps. The moves are in game/moves.stet.
import json { Json }
import ./beetle { Beetle, Larvae, mate }
import ./collectors
import ./deskless_game { DesklessGame }
import ./gifts { head_start }
import ./guineas { fee, hire_price, loupe_price, opening_purse, take_back_price }
import ./heredity
import ./layers { Diet, Record }
import ./loupe { Forecast }
import ./requests { OpenLetter, Request, desk_places, is_winner }
import ./roster { cabinet_places, has_good_ids, lacks, removes_just_one, removes_none, without }
import ./serial { Serial }
import ./sight

part game/moves, game/specs, game/stories, game/carrying_over

pub type Refusal =
  | gone
  | same_beetle
  | nursery_busy
  | no_larvae
  | cabinet_full
  | wrong_colors
  | letter_closed
  | already_paid
  | too_dear(price: Int, purse: Int)
  | at_risk(List<Beetle>)
  | meal_past
  | adult_delivered(id: Int)
  | adult_released(id: Int)
  | game_erased

// A beetle that went to a collector, and the number of the request that it answered.
pub data Delivery is Json { key number: Size, beetle: Beetle }

// The choice says whether to hire, so a beetle that's delivered meanwhile can't be hired by
// mistake.
pub type Parent = own(id: Int) | hired(Beetle)

pub fn price_of(parents: [Parent]) -> Int {
  hire_price * parents.count(parent => parent is :hired(_))
}

// What it takes to put the nursery back as it was. No id is given out twice, so the adults' ids
// tell one meal from another, even if the same larvae ate the same leaf.
pub data Meal is Json { larvae: Larvae, had_loupe: Bool, adult_ids: List<Int> }

pub type Game {
  pub readonly cabinet: List<Beetle>,
  // These are the latest brood's adults, which fly off when the next is laid unless they're kept.
  pub readonly young: List<Beetle> = [],
  pub readonly larvae: Larvae? = none,
  pub readonly has_loupe: Bool = false,
  // This is the latest meal, until it's taken back or the next eggs are laid.
  pub readonly meal: Meal? = none,
  // This is in order of delivery.
  pub readonly album: List<Delivery> = [],
  // These are the numbers of the open requests.
  desk: List<Size> = [0, 1, 2],
  // The purse isn't stored. It's worked out from the album and from this.
  spent: Int = 0,
  pub readonly broods: Int = 0,
  next_id: Int,
  // This many of the game's letters are old ones, which edition 1 sent.
  pub readonly old_letter_count: Int = 0,
  pub readonly serial: Serial = Serial {},
}
  // allow(slow-guard): the album gains one beetle for each request that's met by hand.
  claim roster.is_sound(@cabinet, @young, @larvae, beetles_in(@album), @next_id)
  // Each request that has arrived is either open or answered, so the open ones are the three lowest
  // that are unanswered.
  claim @desk.size == 3 and @desk[0] < @desk[1] < @desk[2] < @album.size + 3
  // allow(slow-guard): the desk holds three.
  claim every entry in @album {
    entry.number < @album.size + 3 and not @desk.has(entry.number)
  }
  // allow(slow-guard): the album gains one entry for each request that's met by hand.
  claim every number in 0..@album.size + 3 { @desk.has(number) or is_answered(@album, number) }
  // No request is answered twice.
  // allow(slow-guard): the album gains one entry for each request that's met by hand.
  claim every at, entry in @album { not is_answered(@album[..at], entry.number) }
  // The album finds a request by its number and by this count, so no move can relabel an entry.
  claim every method {
    every at, entry in old @album { @album.get(at) == entry }
  }
  claim every method { @old_letter_count == old @old_letter_count }
  // The purse is never negative, and every move but these is free.
  claim 0 <= @spent <= opening_purse + earnings(@album)
  claim every method except [offer, buy_loupe, breed, take_back] { @purse() == old @purse() }
  // A loupe is for the larvae in the nursery, and lasts until they're fed.
  claim if @has_loupe { @larvae is not none }
  claim every method except [buy_loupe, feed, take_back] { @has_loupe == old @has_loupe }
  // Taking a meal back replaces no larvae.
  claim @larvae is none or @meal is none
  // Nor does it lose a gift, since one waits among the young only after an adult was delivered.
  // allow(slow-guard): a meal has one brood's adults, and so have the young.
  claim if @meal is some(meal) {
    @young.all(one => meal.adult_ids.has(one.id))
      or @album.any(entry => meal.adult_ids.has(entry.beetle.id))
  }
  claim every method except [breed, feed, take_back] {
    @meal == old @meal and @broods == old @broods
  }
  // No move makes it another game, so an erased game's serial never comes round again.
  claim every method { @serial.restarts == old @serial.restarts }
  claim every method { old @serial.lot is none or @serial.lot == old @serial.lot }

fn beetles_in(album: [Delivery]) -> List<Beetle> { album.map(entry => entry.beetle) }

fn is_answered(album: [Delivery], number: Int) -> Bool {
  album.any(entry => entry.number == number)
}

fn earnings(album: [Delivery]) -> Int { album.sum(entry => fee(entry.number)) }

pub Game is Json {
  is_saved = true
  version = 2
  fn upgrade(take deskless: DesklessGame) -> Game { Game.carried_over(deskless) }
}

pub fn Game.new() -> Game {
  claim result.purse() == 5 and result.album.is_empty()

  Game {
    cabinet: [
      Beetle { id: 0, record: Record((10, 172), (7, 208)) },
      Beetle { id: 1, record: Record((9, 157), (5, 150)) },
      Beetle { id: 2, record: Record((5, 200), (9, 194)) },
      Beetle { id: 3, record: Record((9, 141), (6, 175)) },
    ],
    next_id: 4,
  }
}

// The game that Start over puts in this one's place.
pub fn Game.successor(self) -> Game {
  claim result.serial.restarts > @serial.restarts
  claim result == Game { ..Game(), serial: result.serial }

  Game { ..Game(), serial: Serial { restarts: @serial.restarts + 1 } }
}

// This comes before each move, and only the first one's lot is kept.
pub fn Game.draw_lot(edit self, lot: Int) {
  claim @serial.lot is not none
  claim identical(self, Game { ..old self, serial: @serial })

  if @serial.lot is none { @serial.lot = lot }
}

pub fn Game.find(self, id: Int) -> Beetle? {
  claim if result is some(found) {
    found.id == id and (@cabinet.has(found) or @young.has(found))
  }

  claim if result is none {
    every beetle in @cabinet + @young { beetle.id != id }
  }

  (@cabinet + @young).first_where(beetle => beetle.id == id)
}

pub fn Game.find_parent(self, parent: Parent) -> Beetle? {
  claim if parent is :own(id) { result == @find(id) }
  claim if parent is :hired(wanted) {
    result == if @album.any(entry => entry.beetle == wanted) { some(wanted) } else { none }
  }

  // Nothing in the album can be had for free.
  claim if parent is :own(_) and result is some(found) { lacks(beetles_in(@album), found.id) }

  match parent {
    :own(id) => @find(id)
    :hired(wanted) => @album.first_where(entry => entry.beetle == wanted)?.beetle
  }
}

// The open letters, from the lowest number to the one that arrived last.
pub fn Game.letters(self) -> List<OpenLetter> {
  @desk.map(number => OpenLetter {
    number,
    request: collectors.request_in_save(number, @old_letter_count),
  })
}

pub fn Game.purse(self) -> Int {
  claim result == 5 + @album.sum(entry => fee(entry.number)) - @spent and result >= 0

  opening_purse + earnings(@album) - @spent
}

pub fn Game.has_room(self) -> Bool { @cabinet.size < cabinet_places }

// What the loupe shows of each larva, if it has been bought.
pub fn Game.forecast(self, diet: Diet, in_hand: Request) -> List<Forecast>? {
  claim (result is not none) == @has_loupe

  if not @has_loupe { return none }
  hungry = try @larvae
  letters = @letters()
  hungry.records.map(larva => Forecast(larva, diet, in_hand, letters))
}
