// Proofs about whole stories, which take more than one move.
part of game

// The `later` game is any in which the wrong meal is still the latest, whatever was played since.
pub proof fn wrong_leaf_leaves_no_trace(before: Game, wrong: Diet, later: Game, right: Diet) {
  claim if after_feeding(before, wrong)?.meal is some(meal)
      and after_taking_back(later, meal) is some(restored) {
    after_feeding(restored, right) is some(again)
      and after_feeding(before, right) is some(direct)
      and again.young.size == direct.young.size
      and every at, adult in again.young { is_alike(adult, direct.young[at]) }
  }
}

spec fn after_feeding(game: Game, diet: Diet) -> Game? {
  var fed = game
  fed.feed(try game.larvae, diet) catch _ { return none }
  fed
}

spec fn after_taking_back(game: Game, meal: Meal) -> Game? {
  var restored = game
  restored.take_back(meal) catch _ { return none }
  restored
}

// Every color is worked out from the shell.
spec fn is_alike(one: Beetle, other: Beetle) -> Bool {
  one.record == other.record and one.shell() == other.shell()
}

// The `later` game is any that's played after this one was erased, however many came between.
pub proof fn erased_beetle_never_returns(erased: Game, id: Int, later: Game) {
  claim if later.serial.restarts >= erased.successor().serial.restarts {
    not comes_back(erased, id, later)
  }
}

spec fn comes_back(from: Game, id: Int, to: Game) -> Bool {
  var left = from, joined = to
  released = left.release(id) catch _ { return false }
  joined.recall(released) catch _ { return false }
  true
}
