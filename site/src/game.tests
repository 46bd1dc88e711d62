import ./layers { Stack }

fn Game.hungry(self) -> Larvae { @larvae else panic("eggs have been laid") }

fn Game.eaten(self) -> Meal { @meal else panic("larvae have been fed") }

fn Game.request(self) -> Request { @letters()[0].request }

fn with_young() -> Game {
  var game = Game()
  game.breed(:own(0), :own(1), 7)
  game.feed(game.hungry(), :fig)
  game
}

fn ids(beetles: [Beetle]) -> List<Int> { beetles.map(beetle => beetle.id) }

fn Game.fill_cabinet(edit self) {
  while @has_room() { _ = @catch_wild(@cabinet.size) }
}

test "a brood is laid once and fed once, by two different beetles" {
  var game = Game()
  expect game.feed(mate(game.cabinet[0], game.cabinet[1], 7), :oak) fails Refusal.no_larvae
  expect game.breed(:own(1), :own(1), 7) fails Refusal.same_beetle
  expect game.breed(:own(1), :own(99), 7) fails Refusal.gone
  game.breed(:own(0), :own(1), 7)
  expect game.breed(:own(2), :own(3), 7) fails Refusal.nursery_busy
  larvae = game.hungry()
  game.feed(larvae, :fig)
  expect game.feed(larvae, :fig) fails Refusal.no_larvae
  expect ids(game.young) == [4, 5, 6, 7, 8, 9] and game.broods == 1
  expect game.young.all(beetle => beetle.diet == :fig and beetle.origin == :bred(0, 1))
}

test "young that are kept or paired stay, and the rest fly off" {
  var game = with_young()
  game.keep(9)
  game.breed(:own(5), :own(2), 8, given_up: copy game.young)
  expect ids(game.cabinet) == [0, 1, 2, 3, 9, 5] and game.young.is_empty()
}

test "a winner or a gift flies off only if that very beetle was given up" {
  var game = with_young()
  game.young = ids(game.young).map(numbered)
  wanted = game.letters()[each(0..3)].request.example
  for at in 0..=1 { game.young[at].record = wanted }
  game.young[2].origin = :gift
  (winner, twin, gift) = (game.young[0], game.young[1], game.young[2])
  expect game.breed(:own(0), :own(1), 7) fails Refusal.at_risk([winner, twin, gift])
  expect game.breed(:own(0), :own(twin.id), 7) fails Refusal.at_risk([winner, gift])
  expect game.breed(:own(0), :own(1), 7, given_up: [winner, gift]) fails Refusal.at_risk([twin])
  expect game.breed(:own(4), :own(5), 7, given_up: [numbered(gift.id)]) fails Refusal.at_risk([
    gift,
  ])
  expect game.breed(:own(0), :own(99), 7) fails Refusal.gone
  game.breed(:own(0), :own(1), 7, given_up: [gift, twin, winner])
  expect game.young.is_empty()
}

test "a full cabinet takes no more, but its own beetles can still breed" {
  var game = with_young()
  opal = game.release(3)
  game.fill_cabinet()
  expect game.keep(4) fails Refusal.cabinet_full
  expect game.catch_wild(1) fails Refusal.cabinet_full
  expect game.recall(opal) fails Refusal.cabinet_full
  expect game.breed(:own(0), :own(4), 1) fails Refusal.cabinet_full
  game.breed(:own(0), :own(1), 1, given_up: copy game.young)
}

test "each release can be undone, but only once" {
  var game = Game()
  beryl = game.release(0)
  lapis = game.release(1)
  game.recall(lapis)
  expect game.recall(lapis) fails Refusal.gone
  game.recall(beryl)
  expect ids(game.cabinet) == [2, 3, 1, 0]
}

test "a gift goes in the cabinet if there's room, so that it doesn't fly off with the young" {
  is_full = each(false, true)
  var game = with_young()
  game.young[0].record = game.request().example
  game.young[0].diet = :oak
  if is_full { game.fill_cabinet() }
  gift = game.offer(4, game.letters()[0])
  expect game.find(4) is none and ids(beetles_in(game.album)) == [4]
  expect game.young.has(gift) == is_full and game.cabinet.has(gift) != is_full
}

test "of two beetles with the same layers, the collector takes the one that's offered" {
  (offered, left) = each((1, [0, 2, 3, 10]), (2, [0, 1, 3, 10]))
  var game = with_young()
  for twin in 1..=2 { game.cabinet[twin].record = game.request().example }
  _ = game.offer(offered, game.letters()[0])
  expect ids(beetles_in(game.album)) == [offered]
  expect ids(game.cabinet) == left and ids(game.young) == [4, 5, 6, 7, 8, 9]
}

test "a meal that's taken back leaves only its price, and the next is as if it came first" (
  seed: u32,
  wrong: Diet,
  right: Diet,
  has_loupe: Bool,
) {
  var game = Game()
  game.breed(:own(0), :own(1), seed)
  if has_loupe { game.buy_loupe(game.hungry()) }
  var direct = copy game
  game.feed(game.hungry(), wrong)
  game.keep(6)
  game = reloaded(game)
  game.take_back(game.eaten())
  expect game == Game { ..direct, spent: direct.spent + 1, next_id: 10 }
  game.feed(game.hungry(), right)
  direct.feed(direct.hungry(), right)
  expect game.young == direct.young.map(adult => Beetle { ..adult, id: adult.id + 6 })
}

test "a meal is taken back once, and never in place of a later one on the same leaf" {
  var game = with_young()
  first = game.eaten()
  game.take_back(first)
  expect game.take_back(first) fails Refusal.meal_past
  game.feed(game.hungry(), :fig)
  expect game.take_back(first) fails Refusal.meal_past
  second = game.eaten()
  game.breed(:own(0), :own(1), 7, given_up: copy game.young)
  expect game.take_back(second) fails Refusal.meal_past
  expect game.purse() == 4
}

test "a meal can't be taken back while one of its adults is released" {
  var game = with_young()
  game.keep(7)
  onyx = game.release(7)
  expect game.take_back(game.eaten()) fails Refusal.adult_released(7)
  game.recall(onyx)
  game.take_back(game.eaten())
  expect game.cabinet == Game().cabinet and game.purse() == 4
}

test "a meal can't be taken back once one of its adults is delivered, wherever the gift went" {
  var game = with_young()
  game.young[1] = Beetle { id: 5, record: game.request().example }
  if each(false, true) { game.fill_cabinet() }
  _ = game.offer(5, game.letters()[0])
  expect game.take_back(game.eaten()) fails Refusal.adult_delivered(5)
  expect game.purse() == 8
}

test "taking a meal back undoes no catch, release or delivery of another beetle" {
  var game = with_young()
  _ = game.catch_wild(1)
  _ = game.release(1)
  game.cabinet[2].record = game.request().example
  _ = game.offer(3, game.letters()[0])
  game.take_back(game.eaten())
  expect ids(game.cabinet) == [0, 2, 10, 11] and ids(beetles_in(game.album)) == [3]
  expect game.purse() == 7
}

// The save is in both layouts at once.
fn is_readable(cabinet: [Int], young: [Int], delivered: [Int]) -> Bool {
  saved = json.fill(
    `{"cabinet": ?, "young": ?, "delivered": ?, "album": ?, "desk": [1, 2, 3], "next_id": 5}`,
    cabinet.map(numbered),
    young.map(numbered),
    delivered.map(numbered),
    delivered.map(id => Delivery { number: 0, beetle: numbered(id) }),
  )
  is_read = json.try_decode<Game>(saved) is not none
  expect (json.try_decode<Game>(`{"stet_version": 2, ` + saved[1..]) is not none) == is_read
  is_read
}

fn numbered(id: Int) -> Beetle { Beetle { id, record: dull } }

// A save is refused if two beetles share an id, or will once the next is given out.
test is_readable {
  [0, 1], [2], [3] => true
  [0, 0], [2], [3] => false
  [0, 1], [1], [3] => false
  [0, 1], [2], [2] => false
  [0, 5], [2], [3] => false
}

// These are numbered as the page shows them, from 1.
fn Game.open_numbers(self) -> List<Int> { @letters().map(letter => letter.number + 1) }

test "an offer is judged by the letter in hand alone, and answers it just once" {
  var game = Game()
  for twin in 2..=3 { game.cabinet[twin].record = for_captain }
  (milliners, captains) = (game.letters()[0], game.letters()[2])
  expect game.offer(3, milliners) fails Refusal.wrong_colors
  gift = game.offer(3, captains)
  expect game.open_numbers() == [1, 2, 4]
  expect gift.record.inner == Stack { count: 3, thickness: 221 }
  expect game.offer(2, captains) fails Refusal.letter_closed
  expect game.offer(3, captains) fails Refusal.letter_closed
  expect game.offer(2, OpenLetter { ..captains, number: 0 }) fails Refusal.letter_closed
}

test "a hard letter stays on the desk while the others go by" {
  var game = Game()
  for _ in 2..=31 { _ = please_collector(edit game, place: 1) }
  expect reloaded(game).open_numbers() == [1, 32, 33] and game.purse() == 161
  _ = please_collector(edit game)
  expect game.open_numbers() == [32, 33, 34] and game.album[30].number == 0 and game.purse() == 164
}

test "two letters with the same wishes are answered separately" {
  var game = Game()
  for _ in 1..=30 { _ = please_collector(edit game) }
  for _ in 32..=150 { _ = please_collector(edit game, place: 1) }
  expect game.open_numbers() == [31, 151, 152]
  expect game.letters()[2].request.wishes() == game.request().wishes()
  before = game.purse()
  _ = please_collector(edit game, place: 2)
  expect game.open_numbers() == [31, 151, 153] and game.purse() == before + 9
}

test "two hired parents pass on their records, cost 6, and stay in the album" {
  var game = Game()
  for _ in 0..2 { _ = please_collector(edit game) }
  before = copy game
  (mother, father) = (game.album[0].beetle, game.album[1].beetle)
  expect game.breed(:hired(mother), :hired(mother), 7) fails Refusal.same_beetle
  expect game.breed(:hired(mother), :own(father.id), 7) fails Refusal.gone
  expect game.breed(:hired(before.cabinet[0]), :own(1), 7) fails Refusal.gone
  game.breed(:hired(mother), :hired(father), 7)
  expect game.hungry().records == heredity.brood(mother.record, father.record, 7)
  expect game.purse() == 5 and game.album == before.album and game.cabinet == before.cabinet
}

fn is_sound_desk(desk: [Size], answered: [Size]) -> Bool {
  album =
    List.filled_by(answered.size, id => Delivery { number: answered[id], beetle: numbered(id) })
  saved = json.fill(
    `{"stet_version": 2, "cabinet": [], "desk": ?, "album": ?, "next_id": 5}`,
    desk,
    album,
  )
  json.try_decode<Game>(saved) is not none
}

// A save is refused if it has lost a request, or has one twice.
test is_sound_desk {
  [0, 1, 4], [3, 2] => true
  [0, 1, 2], [3, 2] => false
  [0, 1, 5], [3, 2] => false
  [0, 1, 4], [2, 2] => false
  [0, 1], [3, 2]    => false
}

test "a new game gets only new letters, each with a gift that's a start and not an answer" {
  var game = Game()
  for number in 1..=500 {
    gift = please_collector(edit game)
    if number < 20 { game = reloaded(game) }
    expect game.request() == collectors.request_in_new_game(number)
    for letter in game.letters() { expect not letter.request.is_met_by(gift.shell()) }
    expect gift.record.inner.thickness
      == collectors.request_in_new_game(number + 2).example.inner.thickness
  }
}

type Id = Int where 0 <= it <= 12

type Move =
  | breed(Id, Id)
  | feed(Diet)
  | take_back
  | keep(Id)
  | release(Id)
  | recall(Id)
  | catch_wild
  | offer(Id)

fn Game.play(edit self, move: Move, seed: Int, edit released: Map<Int, Released>) {
  match move {
    :breed(mother, father) => @breed(:own(mother), :own(father), seed, given_up: copy @young)
    :feed(diet) => if @larvae is not none { @feed(@hungry(), diet) }
    :take_back => if @meal is not none { @take_back(@eaten()) }
    :keep(id) => @keep(id)
    :release(id) => released[id] = @release(id)
    :recall(id) => if released.get(id) is some(one) { @recall(one) }
    :catch_wild => _ = @catch_wild(seed)
    :offer(id) => _ = @offer(id, @letters()[0])
  }
}

test "whatever is played, no beetle is in two places, and none ever changes" (moves: List<Move>) {
  var game = with_young(), first_seen = Map<Int, Beetle>(), released = Map<Int, Released>()
  for seed, move in moves {
    game.play(move, seed, edit released) catch _ {}
    all = game.cabinet + game.young + beetles_in(game.album)
    expect Set.of(ids(all)).size == all.size
    for one in all { expect first_seen.get_or_insert(one.id, one) == one }
  }

  expect json.try_decode<Game>(json.encode(game)) == game
}

test "whatever is played after a release, making room is enough to undo it" (moves: List<Move>) {
  var game = with_young(), others = Map<Int, Released>()
  beryl = game.cabinet[0]
  released = game.release(0)
  for seed, move in moves {
    game.play(move, seed, edit others) catch _ {}
  }

  game.fill_cabinet()
  _ = game.release(game.cabinet[23].id)
  game.recall(released)
  expect game.cabinet.last() == beryl
}

type Place = Int where 0 <= it <= 2
type Deal = answer(Place) | lay(hired: Place) | buy_loupe | feed(Diet) | take_back

// One of three tabs makes a deal, going by the game as it last heard of it.
data Turn { tab: Place, has_heard: Bool, deal: Deal }

// The books as the player would keep them, with requests numbered from 1.
type Ledger {
  answered: List<Int>,
  purse: Int,
  has_loupe: Bool = false,
  broods: Int = 0,
  // Meals are counted as they're eaten, and this count never goes back.
  meals: Int = 0,
  can_take_back: Bool = false,
  had_loupe: Bool = false,
}

fn Ledger.desk(self) -> List<Int> {
  List.filled_by(@answered.size + 3, i => i + 1).filter(number => not @answered.has(number))
}

fn Game.deal(edit self, seen: Game, meals_seen: Int, deal: Deal, seed: Int, edit books: Ledger) {
  match deal {
    :answer(place) => {
      letter = seen.letters()[place]
      number = letter.number + 1
      @cabinet[3].record = letter.request.example
      if books.answered.has(number) {
        expect @offer(@cabinet[3].id, letter) fails Refusal.letter_closed
        return
      }

      _ = @offer(@cabinet[3].id, letter)
      books.answered.push(number)
      books.purse += min(9, 3 + 2 * ((number - 1) / 10))
    }
    :lay(hired) => {
      parents = List.filled_by(2, i => if i < hired {
        Parent.hired(seen.album[i].beetle)
      } else {
        Parent.own(i)
      })

      can_lay = @larvae is none and books.purse >= 3 * hired
      @breed(parents[0], parents[1], seed, given_up: copy @young) catch _ {
        expect not can_lay
        return
      }

      expect can_lay
      books.purse -= 3 * hired
      books.can_take_back = false
    }
    :buy_loupe => {
      shown = seen.larvae else return
      if @larvae == shown and not books.has_loupe and books.purse >= 2 {
        books.purse -= 2
        books.has_loupe = true
      }

      @buy_loupe(shown) catch _ {}
    }
    :feed(diet) => {
      shown = seen.larvae else return
      if @larvae == shown {
        (books.had_loupe, books.has_loupe) = (books.has_loupe, false)
        books.broods += 1
        books.meals += 1
        books.can_take_back = true
      }

      @feed(shown, diet) catch _ {}
    }
    :take_back => {
      shown = seen.meal else return
      if books.can_take_back and books.meals == meals_seen and books.purse >= 1 {
        books.purse -= 1
        books.has_loupe = books.had_loupe
        books.broods -= 1
        books.can_take_back = false
      }

      @take_back(shown) catch _ {}
    }
  }
}

test "however three tabs trade, the game agrees with the player's own books" (turns: List<Turn>) {
  set_time_limit(120s)
  var game = game_with(answered: 8, spent: 24)
  var books = Ledger { answered: [1, 2, 3, 4, 5, 6, 7, 8], purse: 5 }
  var tabs = List.filled(3, (game, 0))
  for seed, turn in turns {
    if turn.has_heard { tabs[turn.tab] = (game, books.meals) }
    (seen, meals_seen) = tabs[turn.tab]
    game.deal(seen, meals_seen, turn.deal, seed, edit books)
    game = reloaded(game)
    expect game.purse() == books.purse and books.purse >= 0 and game.has_loupe == books.has_loupe
    expect game.broods == books.broods and (game.meal is not none) == books.can_take_back
    expect game.open_numbers() == books.desk()
    expect game.album.map(entry => entry.number + 1) == books.answered
  }
}

fn gap(stack: Stack, wanted: Stack) -> Int {
  (stack.thickness - wanted.thickness).abs() + 2 * (stack.count - wanted.count).abs()
}

// A simple player pairs the beetles whose stacks are nearest to the hint's, and keeps few others.
fn Game.breed_toward(edit self, wanted: Record, seed: Int) {
  all = @cabinet + @young
  mother = all.min_by(
    one => 3 * gap(one.record.outer, wanted.outer) + gap(one.record.inner, wanted.inner)
  ) else panic("there are beetles")
  father = all
      .filter(one => one != mother)
      .min_by(one => gap(one.record.outer, wanted.outer) + 3 * gap(one.record.inner, wanted.inner))
    else panic("there are two beetles")
  for spare in @cabinet[4..].filter(one => one != mother and one != father) {
    if @cabinet.size > 20 { _ = @release(spare.id) }
  }

  @breed(:own(mother.id), :own(father.id), seed, given_up: all)
  @feed(@hungry(), :oak)
}

test "following the hints meets each of ten requests within 20 broods, and 30 more within 40" {
  luck = each(1000, 2000, 3000)
  var game = Game()
  for number in 0..40 {
    request = game.request()
    start = game.broods
    loop {
      if game.young.first_where(one => request.is_met_by(one.shell())) is some(winner) {
        _ = game.offer(winner.id, game.letters()[0])
        break
      }

      game.breed_toward(request.example, luck + game.broods)
      expect game.broods - start <= if number < 10 { 20 } else { 40 }
    }
  }
}
