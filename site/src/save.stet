// Finds the saved game, and changes it.
//
// The game is the one under the newest key that has one. Only `own_key` is ever written, so the
// page follows an earlier edition's game until its own first save, and a tab that still has that
// edition can't change it afterward.
import storage
import ./game { Game, Refusal }

// The page has had five editions, and each knows only its own key and the older ones.
//
//   Edition  Key             What it added
//   1        beetles         One letter at a time, with the old letters after the tenth
//   2        beetles         The new, rarer letters after the tenth
//   3        beetle-trade    The desk, the purse and the loupe
//   4        beetle-meals    Taking back a meal
//   5        beetle-serials  A serial for each game. This is the current edition.
const own_key = "beetle-serials"
const meals_key = "beetle-meals"
const trade_key = "beetle-trade"
const first_key = "beetles"

// A key that held anything as the page loaded shuts out the older ones, even if that can't be read
// or is cleared later. This is how many earlier keys that leaves, counting from the newest.
var earlier_key_count =
  [own_key, meals_key, trade_key].find_where(key => Storage.get(:local, key) is not none) else 3

live earlier = earlier_saves()

live own = storage.slot(
  own_key,
  @earlier.newest_first[..@earlier_key_count].filter_map(save => save.game).first() else Game(),
)

pub live current = @own.value
pub live old_letter_count = @current.old_letter_count
pub live purse = @current.purse()
pub live letters = @current.letters()

pub live is_unreadable = @own.is_unreadable or (@own.found is none and @earlier.is_unreadable)

pub fn play<R: Owned>(move: pure fn(edit Game) -> R fails Refusal) -> R fails Refusal {
  // A move is for the game that the player was looking at, which another tab may have erased.
  seen = @current.serial

  // The first save takes in any moves of an earlier edition that this tab hasn't heard of.
  if @own.found is none { @earlier.read_again() }
  lot = new_seed()
  @own.change(it => {
    if not seen.lives_on_as(it.serial) { fail Refusal.game_erased }
    it.draw_lot(lot)
    move(edit it)
  })
}

pub fn erase() { @own.change(it => it = it.successor()) }

pub fn new_seed() -> Int { Random.below(1_000_000_000) }

// What's under one key.
data Save { game: Game?, is_unreadable: Bool }

fn Save.new(slot: storage.slot<Game>) -> Save {
  Save { game: slot.found, is_unreadable: slot.is_unreadable }
}

fn Save.is_there(self) -> Bool { @game is not none or @is_unreadable }

// Each key has a slot of its own, since that's how `stet check` knows that it's still read.
helper earlier_saves() {
  live meals = storage.slot(meals_key, Game())
  live trade = storage.slot(trade_key, Game())
  live first = storage.slot(first_key, Game())

  pub live newest_first = [Save(@meals), Save(@trade), Save(@first)]
  pub live is_unreadable = @newest_first.first_where(save => save.is_there())?.is_unreadable == true

  pub fn read_again() {
    @meals.read_again()
    @trade.read_again()
    @first.read_again()
  }
}
