// What the collectors pay, and what things cost.

pub const opening_purse = 5
pub const loupe_price = 2
pub const hire_price = 3
pub const take_back_price = 1

// The first request is number 0.
pub table fee(number: Size) -> Int {
  0..=9   => 3
  10..=19 => 5
  20..=29 => 7
  else    => 9
}

// This is the tariff in the player's own numbers, which count from 1.
pub proof fn fees_are_as_posted(number: Size) {
  spec shown = number + 1
  claim fee(number)
    == if shown <= 10 { 3 } else if shown <= 20 { 5 } else if shown <= 30 { 7 } else { 9 }
}

pub fn in_words(amount: Int) -> Text { amount.with_noun("guinea", "guineas") }

expect in_words(1) == "1 guinea" and in_words(0) == "0 guineas"
