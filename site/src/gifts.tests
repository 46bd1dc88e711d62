import ./collectors
import ./game { Game }

// The gift for a desk meets none of its letters, and is a start on the last.
fn expect_fair_gift(desk: [Size], old_count: Int) {
  letters = desk.map(number => OpenLetter {
    number,
    request: collectors.request_in_save(number, old_count),
  })

  gift = head_start(letters, desk[2] - 2)
  for letter in letters { expect not letter.request.is_met_by(gift.grow(:oak)) }
  expect gift.inner == Stack { count: 3, thickness: letters[2].request.example.inner.thickness }
}

test "no written request is met by a beetle that the player was simply given" {
  for number, request in collectors.written {
    expect_fair_gift([number, number + 1, number + 2], 0)
    for founder in Game().cabinet { expect not request.is_met_by(founder.shell()) }
  }
}

test "the eleventh collector's gift can't just be handed on to the twelfth" {
  expect_fair_gift([11, 12, 13], each(0, 12))
}

// These are old letters. The last two take the most attempts of the first 8,000, at 17 and 19.
test "a gift is found even for a request that's easy to meet, however long that stays open" {
  set_time_limit(120s)
  number = each(12, 15, 1548, 4642)
  for newest in number + 2..number + 145 {
    expect_fair_gift([number, newest - 1, newest], number + 1)
  }
}

test "a gift is found whichever two written letters are left open" {
  set_time_limit(120s)
  second = each(1..10)
  for first in 0..second {
    for newest in second + 1..151 { expect_fair_gift([first, second, newest], 0) }
  }
}
