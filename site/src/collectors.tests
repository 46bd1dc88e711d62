import codec
import json
import random
import sha256
import ./heredity
import ./hues { Hue }
import ./lamps { Light }
import ./sight

// This takes in every rarity, and the first 100 letters after the rarest have begun again.
const letters_tried = 300

test "each request asks for a change of color that a beetle can really make" {
  asked = request_in_save(each(0..letters_tried), each(0, 30))
  expect asked.is_met_by(asked.example.grow(:oak))
  expect asked.first.hue != asked.second.hue and asked.first.light != asked.second.light
}

test "one light out of two isn't enough" {
  two_lights = request_in_new_game(3)
  always_green = Record((8, 175), (8, 175)).grow(:oak)
  always_red = Record((8, 216), (8, 216)).grow(:oak)
  expect two_lights.first.is_met_by(always_green) and not two_lights.is_met_by(always_green)
  expect two_lights.second.is_met_by(always_red) and not two_lights.is_met_by(always_red)
}

test "the Countess refuses a beetle that's one nanometer into orange by candle" {
  just_red = Record((14, 167), (16, 221)).grow(:oak)
  just_orange = Record((14, 167), (16, 222)).grow(:oak)
  expect sight.color(just_orange, Light { lamp: :window }).hue() == :green
  expect sight.color(just_orange, Light { lamp: :candle }).hue() == :orange
  expect request_in_new_game(3).is_met_by(just_red)
    and not request_in_new_game(3).is_met_by(just_orange)
}

fn phrases(asked: Request) -> Text { asked.wishes().map(wish => wish.phrase()).join("; ") }

fn wishes_of(number: Size) -> Text { phrases(request_in_new_game(number)) }

// A saved album finds each request by its number, so a change here would relabel its beetles.
test wishes_of {
  0  => "green at the window; gold by candle"
  1  => "red at the window; green at the window, tilted 50°"
  2  => "blue at the window; red by candle"
  3  => "green at the window; red by candle"
  4  => "red by candle; violet under mercury"
  5  => "green at the window; black under sodium"
  6  => "rose at the window; gold by firefly"
  7  => "silver at the window; blue at dusk"
  8  => "violet under mercury; green by candle, tilted 50°"
  9  => "red at the window; green under mercury"
  10 => "turquoise at dusk; rose by candle, tilted 40°"
  13 => "black under sodium; red by firefly, tilted 50°"
}

fn old_wishes_of(number: Size) -> Text { phrases(request_in_save(number, number + 1)) }

test old_wishes_of {
  9  => "red at the window; green under mercury"
  10 => "violet at dusk; orange under sodium, tilted 40°"
  11 => "violet at dusk; green under mercury, tilted 60°"
  12 => "orange under sodium; blue at the window, tilted 50°"
  13 => "blue at dusk; orange under sodium, tilted 50°"
  14 => "gold at dusk; turquoise at the window, tilted 60°"
  15 => "gold by firefly; blue at dusk, tilted 60°"
  34 => "green at the window; red by candle, tilted 50°"
}

fn fingerprint(old_count: Int) -> Text {
  lines = List.filled_by(300, number => {
    asked = request_in_save(number, old_count)
    "{asked.collector}|{asked.letter}|{phrases(asked)}|{json.encode(asked.example)}"
  })

  codec.hex(sha256.sha256(lines.join("\n")))
}

// This pins 300 letters and hints of each kind. The old ones' sum was taken on edition 1.
test fingerprint {
  0   => "fd9c59730611b170b3a775e5fa8aac49c22ff4d1b6665bcd42c726a4a3b048e3"
  300 => "a43ffe165b5503ebe614febe196c1febed83554fc5df02f9a1fdd0a52d24d7f2"
}

test "at most 1 wild beetle in 100 meets the 16th request" {
  sixteenth = request_in_new_game(15)
  caught = List.filled_by(1000, heredity.wild)
  expect caught.count(record => sixteenth.is_met_by(record.grow(:oak))) <= 10
}

test "the 40th request isn't the 39th again" { expect wishes_of(39) != wishes_of(38) }

// Counts the records that meet a request on oak, looking at them only once under each light.
type Census { records: List<Record>, hues: Map<Light, List<Hue>> = Map() }

fn Census.hues_under(edit self, light: Light) -> List<Hue> {
  if @hues.get(light) is some(known) { return known }
  found = @records.map(record => sight.color(record.grow(:oak), light).hue())
  @hues[light] = found
  found
}

fn Census.meeting(edit self, asked: Request) -> Int {
  first = @hues_under(asked.first.light)
  second = @hues_under(asked.second.light)
  var count = 0
  for at in 0..@records.size {
    if first[at] == asked.first.hue and second[at] == asked.second.hue { count += 1 }
  }

  count
}

fn any_record(seed: Int) -> Record {
  var rng = random.new(seed)
  Record((rng.between(2, 24), rng.between(125, 280)), (rng.between(2, 24), rng.between(125, 280)))
}

// These are numbered as the page shows them, from 1.
const later_letters: List<Size> = List.filled_by(letters_tried - 10, i => 11 + i) + [500]

test "requests are met by ever fewer of all records, until it levels off at the 31st" {
  set_time_limit(120s)
  var census = Census { records: List.filled_by(20_000, any_record) }
  for shown in later_letters {
    count = census.meeting(request_in_new_game(shown - 1))
    match shown {
      11..=20 => expect 100 <= count <= 200
      21..=30 => expect 50 <= count <= 100
      else => expect count <= 50
    }
  }
}

test "after the tenth, at most 1 wild beetle in 100 meets a request" {
  set_time_limit(120s)
  var census = Census { records: List.filled_by(5000, heredity.wild) }
  for shown in later_letters { expect census.meeting(request_in_new_game(shown - 1)) <= 50 }
}

fn colors_and_lamps(asked: Request) -> List<Text> {
  asked.wishes().map(wish => "{wish.hue.name} {wish.light.lamp.phrase}").sorted()
}

fn is_like_the_countess(first: Wish, second: Wish) -> Bool {
  colors_and_lamps(Request { ..written[3], first, second }) == colors_and_lamps(written[3])
}

test is_like_the_countess {
  Wish(:green, :window), Wish(:red, :candle, tilt: 50) => true
  Wish(:red, :candle), Wish(:green, :window, tilt: 60) => true
  Wish(:green, :window), Wish(:red, :dusk)             => false
}

test "no request asks for the same colors under the same lamps as any of the 100 before it" {
  asked = List.filled_by(letters_tried, number => colors_and_lamps(request_in_new_game(number)))
  for number, latest in asked { expect not asked[max(0, number - 100)..number].has(latest) }
}

test "after the tenth, a hint has bright colors, and is still right if it's a nanometer out" {
  for shown in later_letters {
    asked = request_in_new_game(shown - 1)
    for wish in asked.wishes() {
      color = sight.color(asked.example.grow(:oak), wish.light)
      expect wish.hue == :black or max(color.red, max(color.green, color.blue)) >= 100
    }

    for outer_slip in -1..=1 {
      for inner_slip in -1..=1 {
        var near = copy asked.example
        near.outer.thickness += outer_slip
        near.inner.thickness += inner_slip
        expect asked.is_met_by(near.grow(:oak))
      }
    }
  }
}
