// The collectors' letters, in the order that they come. After the written ones come the rarities.
import ./layers { Record }
import ./old_letters
import ./rarities { Rarity, rarity }
import ./requests { Request, Wish, observed }

pub const written: List<Request> = [
  Request {
    collector: "Mrs. Odile Fenn, milliner",
    letter: "It is to ride on a hat, so it must suit a garden party and also the supper afterward.",
    thanks: "It is the talk of the season",
    first: Wish(:green, :window),
    second: Wish(:gold, :candle),
    example: Record((9, 164), (9, 188)),
  },
  Request {
    collector: "Mr. Tobias Quill, conjuror",
    letter: "I want to change a beetle before their very eyes, with nothing but a turn of the wrist.",
    thanks: "Even I cannot see how it is done",
    first: Wish(:red, :window),
    second: Wish(:green, :window, tilt: 50),
    example: Record((10, 208), (10, 216)),
  },
  Request {
    collector: "Captain Ines Marlow, retired",
    letter: "I miss the sea by day, and the port lantern by night. I have room for only one beetle.",
    thanks: "I can almost smell the tide",
    first: Wish(:blue, :window),
    second: Wish(:red, :candle),
    example: Record((10, 156), (10, 232)),
  },
  Request {
    collector: "The Countess Alexandra Orlova",
    letter: "My grandmother had a stone that was an emerald at noon and a ruby at dinner. They tell me that no living thing can do it. Breed me the Beetle of Two Lights.",
    thanks: "At last, the Beetle of Two Lights",
    first: Wish(:green, :window),
    second: Wish(:red, :candle),
    example: Record((14, 167), (16, 221)),
  },
  Request {
    collector: "Dr. Emeka Voss, electrician",
    letter: "My patrons believe that one light is as good as another. I should like to upset them.",
    thanks: "They were most upset",
    first: Wish(:red, :candle),
    second: Wish(:violet, :mercury),
    example: Record((10, 140), (10, 220)),
  },
  Request {
    collector: "A gentleman who gives no name",
    letter: "It should pass for a leaf by day. Under the street lamps, it should not be seen at all.",
    thanks: "We never met",
    first: Wish(:green, :window),
    second: Wish(:black, :sodium),
    example: Record((6, 166), (10, 172)),
  },
  Request {
    collector: "Miss Hotaru Lind, poet",
    letter: "I have written of a rose that turns to gold when the fireflies come. Please make it true.",
    thanks: "So it was not a lie after all",
    first: Wish(:rose, :window),
    second: Wish(:gold, :firefly),
    example: Record((7, 141), (7, 199)),
  },
  Request {
    collector: "Brother Anselm, bell ringer",
    letter: "Our rule forbids color during working hours. It says nothing about after vespers.",
    thanks: "The Abbot suspects nothing",
    first: Wish(:silver, :window),
    second: Wish(:blue, :dusk),
    example: Record((6, 156), (6, 198)),
  },
  Request {
    collector: "The Misses Pell, twins",
    letter: "We have never agreed about anything, and we do not intend to begin with a beetle.",
    thanks: "We love it, for opposite reasons",
    first: Wish(:violet, :mercury),
    second: Wish(:green, :candle, tilt: 50),
    example: Record((10, 144), (10, 205)),
  },
  Request {
    collector: "The Royal Society of Coleopterists",
    letter: "The Countess is insufferable. Send us her beetle backward, and we shall make you a Fellow.",
    thanks: "You are a Fellow of the Society",
    first: Wish(:red, :window),
    second: Wish(:green, :mercury),
    example: Record((6, 162), (14, 208)),
  },
]

// The first request is number 0. A saved game may have old letters, so for one of those use
// `request_in_save`.
pub fn request_in_new_game(number: Size) -> Request {
  // However long the game goes on, nobody asks for a beetle that can't exist.
  claim if number >= 10 { result.is_met_by(result.example.grow(:oak)) }

  if number < written.size { return written[number] }
  (collector, letter) = stranger(number)
  Rarity { example, first, second } = rarity(number - written.size)
  Request {
    collector,
    letter,
    first: observed(example, first),
    second: observed(example, second),
    example,
  }
}

// This is right for any game. Its first `old_count` letters are the ones that edition 1 sent.
pub fn request_in_save(number: Size, old_count: Int) -> Request {
  claim if number >= 10 { result.is_met_by(result.example.grow(:oak)) }

  if number < written.size or number >= old_count { return request_in_new_game(number) }
  (collector, letter) = stranger(number)
  old_letters.invented(number, collector, letter)
}

fn stranger(number: Size) -> (Text, Text) { strangers[number % strangers.size] }

const strangers: List<(Text, Text)> = [
  ("A lighthouse keeper", "I saw it once in a dream, and have not slept properly since."),
  ("The Ambassador's astrologer", "The stars were unusually specific."),
  ("A forger of rare gems", "I have tried it in glass, and it cannot be done."),
  ("The opera's wardrobe mistress", "The soprano has changed her mind again."),
  ("A professor of optics", "I have proved this impossible, and would be glad to be wrong."),
]
