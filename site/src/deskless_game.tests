import ./game { dull, founders, please_collector, read_save, reloaded, six_larvae }
import ./layers { Record }

// A game as edition 1 saved it. Its letters are old ones, up to the one that's open.
pub fn deskless_save(records: [Record], delivered: Size = 0) -> Text {
  cabinet = List.filled_by(records.size, id => Beetle { id, record: records[id] })
  given = List.filled_by(delivered, i => Beetle {
    id: records.size + i,
    record: collectors.request_in_save(i, delivered).example,
  })

  json.fill(
    `{"cabinet": ?, "delivered": ?, "next_id": ?}`,
    cabinet,
    given,
    records.size + delivered,
  )
}

test "its young, larvae, diets and broods are all read" {
  (beryl, lapis) = (Beetle { id: 0, record: dull, diet: :fig }, Beetle { id: 1, record: dull })
  fed = read_save(
    json.fill(`{"cabinet": [?], "young": [?], "broods": 7, "next_id": 2}`, beryl, lapis)
  )
  expect fed.cabinet == [beryl] and fed.young == [lapis] and fed.broods == 7
  hungry = read_save(json.fill(`{"cabinet": [], "larvae": ?, "next_id": 2}`, six_larvae))
  expect hungry.larvae == six_larvae
}

test "a save that has the last beetle released is still read" {
  (beryl, lapis) = (Beetle { id: 0, record: dull }, Beetle { id: 1, record: dull })
  saved = json.fill(`{"cabinet": [?], "last_released": ?, "next_id": 2}`, beryl, lapis)
  expect read_save(saved).cabinet == [beryl]
}

test "a save that says where its new letters began is believed" {
  saved = deskless_save([], delivered: 20).replace(`"next_id"`, `"first_new_letter": 16, "next_id"`)
  expect read_save(saved).old_letter_count == 16
}

test "a game from edition 1 keeps its open letter, and gets new ones from the next" {
  count = each(0, 9, 10, 11, 12, 150)
  var game = read_save(deskless_save(founders, delivered: count))
  expect game.letters().map(letter => letter.request) == [
    collectors.request_in_save(count, 1000),
    collectors.request_in_new_game(count + 1),
    collectors.request_in_new_game(count + 2),
  ]
  for number in count + 1..=count + 3 {
    _ = please_collector(edit game)
    game = reloaded(game)
    expect game.letters()[0].request == collectors.request_in_new_game(number)
      and game.old_letter_count == count + 1
  }
}

test "wherever the new letters began, that's found again after edition 1 saves" {
  var game = read_save(deskless_save(founders, delivered: each(0..40)))
  for _ in 0..12 { _ = please_collector(edit game) }
  delivered = game.album.map(entry => entry.beetle)
  forgetful = read_save(json.fill(`{"cabinet": [], "delivered": ?, "next_id": 99}`, delivered))

  // These hints meet the old letter too, so edition 1 could have written the same entries.
  begins = match game.old_letter_count {
    16 => 17
    22 | 23 => 24
    29 | 30 => 31
    35 => 36
    else => game.old_letter_count
  }

  found = forgetful.old_letter_count
  for number in 0..=game.album.size {
    expect collectors.request_in_save(number, found) == collectors.request_in_save(number, begins)
  }
}
