// What a collector sends in return for a beetle.
import ./heredity
import ./layers { Record, Stack }
import ./requests { OpenLetter, desk_places, is_winner }

// A wild beetle whose inner stack is too shallow for the newest letter, but of just the right
// thickness.
pub fn head_start(letters: [OpenLetter], seed: Int) -> Record {
  require letters.size == desk_places
  claim result.inner.thickness == letters[2].request.example.inner.thickness
  claim not is_winner(result.grow(:oak), letters)

  inner = Stack { ..letters[desk_places - 1].request.example.inner, count: 3 }
  for attempt in 0..1000 {
    record = Record { ..heredity.wild(seed + attempt), inner }
    if not is_winner(record.grow(:oak), letters) { return record }
  }

  panic("no three requests are met whatever the outer stack")
}
