// The rare changes of color that are asked for after the written letters. scout/ found them.
//
// A saved album finds each request by its number, so don't add, move or change a row.
import ./layers { LayerCount, Record, Thickness }
import ./requests { Wish }

// The rows are constants, so one that broke this would stop the build.
pub data Rarity { first: Wish, second: Wish, example: Record }
  where first.hue != second.hue
    and first.is_met_by(example.grow(:oak))
    and second.is_met_by(example.grow(:oak))

fn Rarity.new(
  first: Wish,
  second: Wish,
  outer: (LayerCount, Thickness),
  inner: (LayerCount, Thickness),
) -> Rarity {
  Rarity { first, second, example: Record(outer, inner) }
}

// The first is number 0. The rarest go round for ever.
pub fn rarity(number: Size) -> Rarity {
  rising.get(number) else rarest[(number - rising.size) % rarest.size]
}

const rising: List<Rarity> = [
  // Between 1 in 100 and 1 in 200 of all records meet each of these.
  Rarity(Wish(:turquoise, :dusk), Wish(:rose, :candle, 40), (14, 166), (8, 266)),
  Rarity(Wish(:orange, :firefly), Wish(:silver, :window, 60), (13, 200), (10, 258)),
  Rarity(Wish(:blue, :mercury), Wish(:gold, :mercury, 40), (8, 218), (7, 135)),
  Rarity(Wish(:black, :sodium), Wish(:red, :firefly, 50), (13, 245), (3, 259)),
  Rarity(Wish(:rose, :candle), Wish(:violet, :dusk, 50), (12, 150), (3, 244)),
  Rarity(Wish(:gold, :window), Wish(:orange, :firefly, 50), (4, 187), (13, 241)),
  Rarity(Wish(:green, :dusk), Wish(:turquoise, :mercury, 60), (6, 223), (7, 175)),
  Rarity(Wish(:rose, :window), Wish(:black, :sodium, 60), (7, 151), (7, 204)),
  Rarity(Wish(:violet, :window), Wish(:blue, :mercury, 50), (10, 194), (12, 148)),
  Rarity(Wish(:rose, :dusk), Wish(:green, :firefly, 40), (4, 134), (10, 202)),

  // Between 1 in 200 and 1 in 400 meet these.
  Rarity(Wish(:silver, :window), Wish(:red, :candle, 30), (5, 163), (9, 220)),
  Rarity(Wish(:violet, :mercury), Wish(:orange, :mercury, 60), (9, 147), (7, 255)),
  Rarity(Wish(:blue, :window), Wish(:turquoise, :dusk, 60), (13, 157), (5, 227)),
  Rarity(Wish(:green, :candle), Wish(:orange, :firefly, 40), (5, 244), (16, 172)),
  Rarity(Wish(:silver, :window), Wish(:gold, :mercury), (14, 160), (11, 197)),
  Rarity(Wish(:red, :candle), Wish(:turquoise, :dusk), (15, 221), (14, 164)),
  Rarity(Wish(:orange, :firefly), Wish(:blue, :mercury, 30), (8, 155), (5, 215)),
  Rarity(Wish(:rose, :dusk), Wish(:gold, :dusk, 50), (8, 225), (4, 128)),
  Rarity(Wish(:green, :window), Wish(:black, :mercury, 30), (5, 172), (5, 173)),
  Rarity(Wish(:violet, :mercury), Wish(:turquoise, :dusk, 40), (9, 200), (13, 147)),
]

// At most 1 in 400 meet these.
const rarest: List<Rarity> = [
  Rarity(Wish(:black, :sodium), Wish(:silver, :window, 60), (7, 167), (5, 237)),
  Rarity(Wish(:rose, :candle), Wish(:orange, :candle, 40), (16, 148), (3, 240)),
  Rarity(Wish(:red, :firefly), Wish(:gold, :mercury, 50), (8, 215), (6, 237)),
  Rarity(Wish(:black, :sodium), Wish(:turquoise, :dusk, 60), (8, 223), (5, 158)),
  Rarity(Wish(:silver, :window), Wish(:violet, :window, 40), (9, 164), (9, 215)),
  Rarity(Wish(:blue, :mercury), Wish(:green, :dusk, 40), (6, 135), (4, 209)),
  Rarity(Wish(:black, :candle), Wish(:orange, :candle, 60), (4, 151), (4, 257)),
  Rarity(Wish(:gold, :firefly), Wish(:rose, :mercury, 40), (11, 163), (15, 218)),
  Rarity(Wish(:turquoise, :window), Wish(:silver, :window, 60), (5, 164), (4, 239)),
  Rarity(Wish(:red, :dusk), Wish(:black, :sodium, 50), (15, 197), (3, 128)),
  Rarity(Wish(:blue, :window), Wish(:orange, :firefly), (9, 159), (5, 220)),
  Rarity(Wish(:rose, :mercury), Wish(:green, :candle, 40), (15, 197), (11, 148)),
  Rarity(Wish(:gold, :dusk), Wish(:turquoise, :dusk, 60), (6, 181), (16, 219)),
  Rarity(Wish(:red, :window), Wish(:violet, :mercury, 60), (12, 201), (5, 153)),
  Rarity(Wish(:silver, :dusk), Wish(:black, :sodium, 40), (3, 130), (9, 191)),
  Rarity(Wish(:orange, :mercury), Wish(:green, :firefly, 30), (6, 151), (16, 195)),
  Rarity(Wish(:rose, :window), Wish(:blue, :window, 30), (14, 156), (15, 199)),
  Rarity(Wish(:gold, :candle), Wish(:silver, :dusk, 40), (9, 183), (16, 233)),
  Rarity(Wish(:black, :sodium), Wish(:turquoise, :mercury, 60), (6, 164), (4, 246)),
  Rarity(Wish(:red, :firefly), Wish(:green, :candle, 50), (3, 216), (15, 210)),
  Rarity(Wish(:orange, :window), Wish(:violet, :dusk, 60), (6, 197), (15, 255)),
  Rarity(Wish(:rose, :mercury), Wish(:black, :sodium, 60), (12, 200), (8, 139)),
  Rarity(Wish(:gold, :dusk), Wish(:blue, :dusk, 40), (6, 173), (15, 215)),
  Rarity(Wish(:silver, :window), Wish(:red, :window, 30), (4, 164), (16, 224)),
  Rarity(Wish(:violet, :mercury), Wish(:turquoise, :mercury, 40), (4, 209), (6, 151)),
  Rarity(Wish(:gold, :dusk), Wish(:orange, :firefly, 40), (4, 179), (13, 230)),
  Rarity(Wish(:rose, :candle), Wish(:green, :window, 60), (16, 150), (4, 232)),
  Rarity(Wish(:black, :sodium), Wish(:red, :mercury, 50), (5, 154), (9, 237)),
  Rarity(Wish(:silver, :dusk), Wish(:orange, :firefly), (8, 164), (16, 204)),
  Rarity(Wish(:blue, :window), Wish(:turquoise, :window, 50), (16, 159), (6, 206)),
  Rarity(Wish(:violet, :mercury), Wish(:rose, :mercury, 40), (9, 225), (6, 155)),
  Rarity(Wish(:black, :sodium), Wish(:green, :dusk, 50), (4, 219), (6, 217)),
  Rarity(Wish(:gold, :window), Wish(:red, :candle), (6, 169), (15, 215)),
  Rarity(Wish(:orange, :firefly), Wish(:rose, :mercury, 40), (13, 156), (16, 217)),
  Rarity(Wish(:silver, :dusk), Wish(:violet, :dusk, 40), (10, 222), (4, 167)),
  Rarity(Wish(:black, :sodium), Wish(:turquoise, :window, 60), (7, 224), (8, 169)),
  Rarity(Wish(:blue, :mercury), Wish(:red, :mercury, 40), (5, 153), (11, 222)),
  Rarity(Wish(:green, :firefly), Wish(:silver, :dusk, 30), (8, 175), (14, 220)),
  Rarity(Wish(:gold, :candle), Wish(:turquoise, :mercury, 60), (5, 234), (7, 177)),
  Rarity(Wish(:orange, :window), Wish(:black, :sodium, 40), (10, 194), (3, 129)),
  Rarity(Wish(:blue, :dusk), Wish(:rose, :dusk, 30), (3, 155), (16, 233)),
  Rarity(Wish(:violet, :mercury), Wish(:red, :mercury, 50), (8, 240), (14, 152)),
  Rarity(Wish(:black, :window), Wish(:gold, :firefly, 50), (4, 238), (4, 272)),
  Rarity(Wish(:green, :dusk), Wish(:turquoise, :dusk, 60), (16, 221), (6, 172)),
  Rarity(Wish(:orange, :candle), Wish(:red, :mercury, 50), (4, 158), (9, 237)),
  Rarity(Wish(:silver, :window), Wish(:rose, :window, 40), (13, 218), (7, 164)),
  Rarity(Wish(:green, :dusk), Wish(:violet, :dusk, 30), (14, 220), (7, 170)),
  Rarity(Wish(:gold, :firefly), Wish(:orange, :mercury, 30), (3, 158), (8, 219)),
  Rarity(Wish(:blue, :window), Wish(:black, :window, 50), (14, 128), (3, 143)),
  Rarity(Wish(:red, :candle), Wish(:silver, :dusk), (6, 166), (12, 214)),
  Rarity(Wish(:turquoise, :window), Wish(:rose, :mercury, 60), (5, 165), (8, 254)),
  Rarity(Wish(:orange, :dusk), Wish(:violet, :dusk, 60), (5, 197), (16, 262)),
  Rarity(Wish(:silver, :mercury), Wish(:black, :sodium, 40), (8, 190), (10, 147)),
  Rarity(Wish(:gold, :window), Wish(:green, :window, 60), (4, 177), (15, 226)),
  Rarity(Wish(:red, :candle), Wish(:rose, :mercury, 50), (9, 238), (6, 158)),
  Rarity(Wish(:blue, :dusk), Wish(:orange, :dusk, 60), (3, 140), (14, 239)),
  Rarity(Wish(:black, :firefly), Wish(:green, :window, 60), (4, 144), (6, 230)),
  Rarity(Wish(:gold, :candle), Wish(:silver, :mercury, 30), (6, 165), (4, 196)),
  Rarity(Wish(:violet, :window), Wish(:turquoise, :dusk, 30), (14, 138), (5, 195)),
  Rarity(Wish(:red, :mercury), Wish(:orange, :sodium, 50), (5, 143), (12, 199)),
  Rarity(Wish(:gold, :candle), Wish(:rose, :dusk, 50), (4, 169), (15, 247)),
  Rarity(Wish(:blue, :mercury), Wish(:silver, :window, 30), (4, 207), (6, 142)),
  Rarity(Wish(:green, :firefly), Wish(:red, :window, 30), (6, 171), (16, 223)),
  Rarity(Wish(:black, :sodium), Wish(:orange, :mercury, 40), (7, 229), (3, 132)),
  Rarity(Wish(:rose, :dusk), Wish(:violet, :dusk, 30), (5, 161), (16, 211)),
  Rarity(Wish(:turquoise, :window), Wish(:silver, :mercury), (5, 184), (5, 150)),
  Rarity(Wish(:gold, :dusk), Wish(:red, :candle, 30), (11, 232), (4, 183)),
  Rarity(Wish(:rose, :mercury), Wish(:green, :firefly, 30), (15, 197), (11, 146)),
  Rarity(Wish(:blue, :dusk), Wish(:black, :window, 40), (3, 129), (4, 273)),
  Rarity(Wish(:orange, :firefly), Wish(:silver, :mercury, 50), (7, 156), (5, 218)),
  Rarity(Wish(:gold, :window), Wish(:violet, :dusk, 40), (8, 226), (4, 173)),
  Rarity(Wish(:red, :mercury), Wish(:green, :candle, 50), (6, 146), (12, 199)),
  Rarity(Wish(:turquoise, :dusk), Wish(:rose, :dusk, 50), (12, 240), (4, 168)),
  Rarity(Wish(:silver, :window), Wish(:black, :candle, 60), (4, 135), (5, 190)),
  Rarity(Wish(:orange, :firefly), Wish(:red, :mercury, 40), (13, 219), (7, 151)),
  Rarity(Wish(:gold, :window), Wish(:blue, :window, 40), (12, 207), (13, 167)),
  Rarity(Wish(:rose, :mercury), Wish(:violet, :dusk, 30), (7, 206), (5, 143)),
  Rarity(Wish(:turquoise, :window), Wish(:orange, :window, 60), (13, 237), (4, 160)),
  Rarity(Wish(:black, :mercury), Wish(:green, :candle, 50), (8, 209), (5, 210)),
  Rarity(Wish(:gold, :dusk), Wish(:silver, :dusk, 30), (5, 175), (9, 217)),
  Rarity(Wish(:blue, :window), Wish(:red, :mercury, 60), (4, 155), (7, 257)),
  Rarity(Wish(:orange, :dusk), Wish(:rose, :dusk, 60), (4, 200), (16, 262)),
  Rarity(Wish(:black, :mercury), Wish(:violet, :window, 60), (3, 162), (7, 163)),
  Rarity(Wish(:silver, :dusk), Wish(:turquoise, :dusk, 60), (5, 222), (3, 168)),
  Rarity(Wish(:green, :firefly), Wish(:red, :mercury, 50), (5, 168), (12, 233)),
  Rarity(Wish(:blue, :window), Wish(:rose, :dusk, 30), (15, 229), (4, 152)),
  Rarity(Wish(:gold, :candle), Wish(:orange, :mercury, 50), (16, 183), (9, 238)),
  Rarity(Wish(:red, :window), Wish(:turquoise, :window, 40), (14, 199), (6, 157)),
  Rarity(Wish(:silver, :dusk), Wish(:black, :candle, 60), (3, 128), (7, 192)),
  Rarity(Wish(:violet, :window), Wish(:green, :mercury), (13, 216), (12, 158)),
  Rarity(Wish(:rose, :mercury), Wish(:gold, :candle, 40), (8, 203), (6, 150)),
  Rarity(Wish(:blue, :window), Wish(:orange, :dusk, 60), (9, 240), (4, 145)),
  Rarity(Wish(:black, :firefly), Wish(:red, :mercury, 40), (4, 141), (7, 231)),
  Rarity(Wish(:green, :window), Wish(:silver, :dusk, 40), (16, 229), (9, 181)),
  Rarity(Wish(:blue, :mercury), Wish(:turquoise, :mercury, 30), (4, 193), (6, 146)),
  Rarity(Wish(:orange, :candle), Wish(:red, :dusk, 30), (3, 184), (9, 238)),
  Rarity(Wish(:rose, :window), Wish(:violet, :window, 30), (14, 158), (13, 205)),
  Rarity(Wish(:gold, :mercury), Wish(:black, :mercury, 60), (3, 196), (7, 198)),
  Rarity(Wish(:orange, :dusk), Wish(:green, :dusk, 60), (3, 203), (6, 235)),
  Rarity(Wish(:silver, :window), Wish(:violet, :mercury, 30), (16, 219), (6, 162)),
  Rarity(Wish(:red, :dusk), Wish(:turquoise, :dusk, 40), (3, 167), (7, 209)),
  Rarity(Wish(:orange, :candle), Wish(:rose, :mercury, 60), (7, 190), (8, 254)),
  Rarity(Wish(:gold, :dusk), Wish(:green, :window, 60), (13, 228), (5, 184)),
  Rarity(Wish(:black, :mercury), Wish(:blue, :dusk, 60), (4, 236), (9, 162)),
  Rarity(Wish(:turquoise, :window), Wish(:rose, :window, 30), (15, 229), (5, 162)),
  Rarity(Wish(:gold, :candle), Wish(:red, :mercury, 60), (5, 174), (12, 244)),
  Rarity(Wish(:silver, :dusk), Wish(:orange, :window, 30), (5, 220), (3, 168)),
  Rarity(Wish(:turquoise, :mercury), Wish(:green, :mercury, 30), (5, 189), (6, 138)),
  Rarity(Wish(:rose, :window), Wish(:violet, :dusk, 40), (12, 215), (5, 156)),
  Rarity(Wish(:blue, :mercury), Wish(:silver, :dusk, 50), (11, 223), (9, 152)),
  Rarity(Wish(:gold, :window), Wish(:orange, :window, 60), (4, 192), (9, 245)),
  Rarity(Wish(:turquoise, :dusk), Wish(:black, :mercury, 40), (10, 179), (6, 134)),
  Rarity(Wish(:blue, :mercury), Wish(:green, :window, 30), (7, 138), (4, 196)),
  Rarity(Wish(:red, :dusk), Wish(:rose, :dusk, 30), (4, 169), (13, 218)),
  Rarity(Wish(:violet, :window), Wish(:gold, :mercury, 30), (5, 215), (14, 140)),
  Rarity(Wish(:black, :dusk), Wish(:orange, :dusk, 50), (3, 241), (4, 277)),
  Rarity(Wish(:silver, :mercury), Wish(:turquoise, :mercury, 40), (4, 202), (6, 151)),
  Rarity(Wish(:red, :window), Wish(:blue, :dusk, 50), (5, 221), (3, 161)),
  Rarity(Wish(:green, :mercury), Wish(:rose, :mercury, 40), (8, 226), (6, 167)),
  Rarity(Wish(:gold, :dusk), Wish(:silver, :window, 40), (14, 213), (6, 172)),
  Rarity(Wish(:orange, :mercury), Wish(:violet, :window, 30), (16, 158), (8, 206)),
]
