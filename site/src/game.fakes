// The games that tests begin with. They're built here since only this module can build a Game.

// Beryl, Lapis, Amber and Opal, who begin every game.
pub const founders: List<Record> = Game().cabinet.map(founder => founder.record)
pub const founder_names: List<Text> = ["Beryl", "Lapis", "Amber", "Opal"]

// These meet the first request, the third, and none.
pub const for_milliner = Record((9, 164), (9, 188))
pub const for_captain = Record((10, 156), (10, 232))
pub const dull = Record((2, 150), (2, 150))

pub const six_larvae = Larvae {
  mother: 0,
  father: 1,
  records: [
    Record((9, 164), (9, 188)),
    Record((10, 156), (10, 232)),
    Record((10, 200), (10, 200)),
    Record((9, 170), (9, 202)),
    Record((3, 140), (3, 140)),
    Record((10, 172), (7, 208)),
  ],
}

// A game that's new but for what's given. The first requests were `answered` by their hints.
//
// Ids go in order through the cabinet, the young and the album, so the beetles are named Beryl,
// Lapis, Amber, Opal, Jasper, Zircon and so on. The `diet` is that of the cabinet and the young.
pub fn game_with(
  cabinet: [Record] = founders,
  young: [Record] = [],
  diet: Diet = :oak,
  larvae: Larvae? = none,
  answered: Size = 0,
  spent: Int = 0,
  next_id: Int? = none,
) -> Game {
  records = cabinet + young
  own = List.filled_by(records.size, id => Beetle { id, record: records[id], diet })
  Game {
    cabinet: own[..cabinet.size],
    young: own[cabinet.size..],
    larvae,
    album: List.filled_by(answered, number => {
      record = collectors.request_in_new_game(number).example
      Delivery { number, beetle: Beetle { id: own.size + number, record } }
    }),
    desk: [answered, answered + 1, answered + 2],
    spent,
    next_id: next_id else (own.size + answered),
  }
}

// A new game in which 20 wild ones have been caught.
pub fn full_game() -> Game {
  game_with(cabinet: founders + List.filled_by(20, heredity.wild))
}

pub fn read_save(saved: Str) -> Game {
  json.try_decode<Game>(saved) else panic("the save can be read")
}

pub fn reloaded(game: Game) -> Game { read_save(json.encode(game)) }

// Offers the hint's own beetle for the letter at this place on the desk. The gift takes its place
// at the end of the cabinet.
pub fn please_collector(edit game: Game, place: Size = 0) -> Beetle {
  letter = game.letters()[place]
  game.cabinet[3].record = letter.request.example
  game.offer(game.cabinet[3].id, letter)
}
