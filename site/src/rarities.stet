// The rare changes of color that are asked for after the written letters. scout/ found them.
//
// A saved album finds each request by its number, so don't add, move or change a row.
import ./layers { LayerCount, Record, Thickness }
import ./requests { Wish }

// The rows are constants, so one that broke this would stop the build.
pub data Rarity { first: Wish, second: Wish, example: Record }
  where first.hue != second.hue
    and first.is_met_by(example.grow(:oak))
    and second.is_met_by(example.grow(:oak))

fn Rarity.new(
  first: Wish,
  second: Wish,
  outer: (LayerCount, Thickness),
  inner: (LayerCount, Thickness),
) -> Rarity {
  Rarity { first, second, example: Record(outer, inner) }
}

// The first is number 0. The rarest go round for ever.
pub fn rarity(number: Size) -> Rarity {
  rising.get(number) else rarest[(number - rising.size) % rarest.size]
}

const rising: List<Rarity> = [
  // Between 1 in 100 and 1 in 200 of all records meet each of these.
  Rarity(Wish(:turquoise, :dusk), Wish(:rose, :candle, 40), (4, 268), (15, 165)),
  Rarity(Wish(:orange, :firefly), Wish(:silver, :window, 60), (8, 260), (10, 200)),
  Rarity(Wish(:black, :mercury), Wish(:violet, :dusk, 40), (10, 161), (5, 276)),
  Rarity(Wish(:rose, :candle), Wish(:gold, :firefly, 40), (4, 232), (18, 149)),
  Rarity(Wish(:blue, :window), Wish(:orange, :window, 60), (5, 150), (8, 246)),
  Rarity(Wish(:black, :sodium), Wish(:red, :firefly, 50), (6, 275), (16, 249)),
  Rarity(Wish(:green, :dusk), Wish(:turquoise, :mercury, 60), (6, 223), (7, 175)),
  Rarity(Wish(:rose, :candle), Wish(:orange, :window, 60), (12, 240), (14, 151)),
  Rarity(Wish(:blue, :mercury), Wish(:gold, :mercury, 40), (8, 218), (7, 135)),
  Rarity(Wish(:violet, :dusk), Wish(:green, :firefly, 30), (11, 144), (16, 195)),

  // Between 1 in 200 and 1 in 400 meet these.
  Rarity(Wish(:silver, :window), Wish(:red, :candle, 30), (5, 163), (9, 220)),
  Rarity(Wish(:blue, :dusk), Wish(:black, :mercury, 40), (3, 131), (4, 274)),
  Rarity(Wish(:gold, :firefly), Wish(:orange, :mercury, 50), (4, 170), (12, 234)),
  Rarity(Wish(:violet, :dusk), Wish(:turquoise, :window, 40), (13, 145), (5, 194)),
  Rarity(Wish(:silver, :mercury), Wish(:green, :candle, 30), (11, 191), (14, 146)),
  Rarity(Wish(:rose, :dusk), Wish(:gold, :dusk, 50), (4, 131), (13, 224)),
  Rarity(Wish(:orange, :window), Wish(:red, :window, 60), (18, 259), (5, 199)),
  Rarity(Wish(:turquoise, :dusk), Wish(:silver, :mercury, 60), (4, 249), (5, 167)),
  Rarity(Wish(:green, :candle), Wish(:orange, :firefly, 40), (5, 244), (16, 172)),
  Rarity(Wish(:rose, :window), Wish(:black, :mercury, 30), (6, 129), (11, 225)),
]

// At most 1 in 400 meet these.
const rarest: List<Rarity> = [
  Rarity(Wish(:gold, :dusk), Wish(:blue, :dusk, 40), (6, 173), (15, 215)),
  Rarity(Wish(:black, :sodium), Wish(:turquoise, :window, 60), (7, 224), (8, 169)),
  Rarity(Wish(:violet, :mercury), Wish(:red, :mercury, 50), (8, 240), (14, 152)),
  Rarity(Wish(:silver, :dusk), Wish(:orange, :firefly, 30), (5, 167), (11, 217)),
  Rarity(Wish(:rose, :candle), Wish(:green, :window, 60), (18, 150), (6, 228)),
  Rarity(Wish(:blue, :mercury), Wish(:turquoise, :mercury, 30), (18, 143), (8, 181)),
  Rarity(Wish(:silver, :dusk), Wish(:black, :sodium, 40), (3, 130), (9, 191)),
  Rarity(Wish(:red, :firefly), Wish(:gold, :mercury, 50), (8, 215), (6, 237)),
  Rarity(Wish(:rose, :window), Wish(:violet, :window, 30), (14, 205), (18, 157)),
  Rarity(Wish(:black, :candle), Wish(:orange, :candle, 60), (3, 266), (6, 133)),
  Rarity(Wish(:green, :dusk), Wish(:turquoise, :dusk, 60), (16, 221), (6, 172)),
  Rarity(Wish(:blue, :mercury), Wish(:silver, :window, 30), (4, 207), (6, 142)),
  Rarity(Wish(:black, :firefly), Wish(:red, :firefly, 60), (3, 276), (16, 262)),
  Rarity(Wish(:orange, :dusk), Wish(:violet, :dusk, 60), (5, 197), (17, 265)),
  Rarity(Wish(:gold, :candle), Wish(:turquoise, :mercury, 60), (5, 234), (7, 177)),
  Rarity(Wish(:rose, :window), Wish(:blue, :window, 30), (17, 199), (18, 156)),
  Rarity(Wish(:black, :sodium), Wish(:green, :dusk, 50), (4, 219), (6, 217)),
  Rarity(Wish(:gold, :candle), Wish(:silver, :mercury, 30), (6, 165), (4, 196)),
  Rarity(Wish(:blue, :window), Wish(:orange, :firefly), (9, 159), (5, 220)),
  Rarity(Wish(:red, :dusk), Wish(:turquoise, :dusk, 40), (7, 209), (3, 167)),
  Rarity(Wish(:rose, :mercury), Wish(:black, :sodium, 60), (12, 200), (8, 139)),
  Rarity(Wish(:silver, :window), Wish(:violet, :window, 40), (9, 164), (9, 215)),
  Rarity(Wish(:red, :firefly), Wish(:green, :candle, 50), (4, 215), (18, 208)),
  Rarity(Wish(:gold, :dusk), Wish(:orange, :dusk, 30), (16, 236), (4, 186)),
  Rarity(Wish(:black, :sodium), Wish(:turquoise, :mercury, 60), (6, 164), (4, 246)),
  Rarity(Wish(:silver, :window), Wish(:rose, :window, 40), (13, 218), (7, 164)),
  Rarity(Wish(:green, :dusk), Wish(:violet, :dusk, 30), (18, 220), (8, 169)),
  Rarity(Wish(:blue, :mercury), Wish(:red, :mercury, 40), (5, 153), (11, 222)),
  Rarity(Wish(:rose, :candle), Wish(:orange, :candle, 40), (18, 147), (3, 240)),
  Rarity(Wish(:black, :window), Wish(:gold, :firefly, 50), (4, 238), (4, 272)),
  Rarity(Wish(:violet, :mercury), Wish(:turquoise, :mercury, 40), (4, 209), (6, 151)),
  Rarity(Wish(:green, :dusk), Wish(:silver, :dusk, 40), (9, 183), (16, 233)),
  Rarity(Wish(:red, :mercury), Wish(:orange, :sodium, 50), (5, 143), (12, 199)),
  Rarity(Wish(:gold, :window), Wish(:blue, :window, 40), (17, 208), (18, 169)),
  Rarity(Wish(:turquoise, :dusk), Wish(:rose, :dusk, 50), (4, 168), (17, 243)),
  Rarity(Wish(:silver, :mercury), Wish(:black, :sodium, 40), (8, 190), (10, 147)),
  Rarity(Wish(:green, :firefly), Wish(:red, :window, 30), (6, 171), (16, 223)),
  Rarity(Wish(:rose, :dusk), Wish(:violet, :dusk, 30), (5, 161), (16, 211)),
  Rarity(Wish(:gold, :candle), Wish(:orange, :mercury, 50), (16, 183), (9, 238)),
  Rarity(Wish(:blue, :window), Wish(:turquoise, :window, 50), (16, 159), (6, 206)),
  Rarity(Wish(:red, :dusk), Wish(:black, :sodium, 50), (15, 197), (3, 128)),
  Rarity(Wish(:orange, :firefly), Wish(:silver, :mercury, 50), (7, 156), (5, 218)),
  Rarity(Wish(:gold, :window), Wish(:violet, :dusk, 40), (8, 226), (4, 173)),
  Rarity(Wish(:rose, :mercury), Wish(:green, :candle, 40), (15, 197), (11, 148)),
  Rarity(Wish(:black, :sodium), Wish(:turquoise, :dusk, 60), (8, 223), (5, 158)),
  Rarity(Wish(:silver, :window), Wish(:red, :window, 30), (4, 164), (16, 224)),
  Rarity(Wish(:orange, :mercury), Wish(:green, :firefly, 30), (5, 146), (18, 196)),
  Rarity(Wish(:gold, :candle), Wish(:rose, :dusk, 50), (4, 169), (18, 247)),
  Rarity(Wish(:blue, :window), Wish(:black, :window, 50), (14, 128), (3, 143)),
  Rarity(Wish(:silver, :mercury), Wish(:turquoise, :mercury, 40), (4, 202), (6, 151)),
  Rarity(Wish(:orange, :window), Wish(:violet, :dusk, 60), (6, 197), (18, 256)),
  Rarity(Wish(:red, :candle), Wish(:rose, :mercury, 50), (9, 238), (6, 158)),
  Rarity(Wish(:black, :firefly), Wish(:green, :window, 60), (4, 144), (6, 230)),
  Rarity(Wish(:gold, :dusk), Wish(:turquoise, :dusk, 60), (6, 181), (16, 219)),
  Rarity(Wish(:rose, :mercury), Wish(:blue, :mercury, 60), (10, 148), (14, 198)),
  Rarity(Wish(:orange, :window), Wish(:black, :sodium, 40), (10, 194), (3, 129)),
  Rarity(Wish(:silver, :dusk), Wish(:violet, :dusk, 30), (18, 216), (6, 166)),
  Rarity(Wish(:gold, :candle), Wish(:red, :mercury, 60), (5, 174), (12, 244)),
  Rarity(Wish(:rose, :dusk), Wish(:green, :firefly, 30), (16, 196), (4, 134)),
  Rarity(Wish(:turquoise, :window), Wish(:orange, :window, 60), (17, 237), (5, 164)),
  Rarity(Wish(:black, :sodium), Wish(:red, :mercury, 50), (5, 154), (9, 237)),
  Rarity(Wish(:green, :firefly), Wish(:silver, :dusk, 30), (8, 175), (14, 220)),
  Rarity(Wish(:blue, :window), Wish(:gold, :mercury), (6, 203), (16, 159)),
  Rarity(Wish(:orange, :candle), Wish(:red, :dusk, 30), (3, 184), (9, 238)),
  Rarity(Wish(:black, :sodium), Wish(:silver, :window, 60), (7, 167), (5, 237)),
  Rarity(Wish(:violet, :mercury), Wish(:rose, :mercury, 40), (9, 225), (6, 155)),
  Rarity(Wish(:blue, :window), Wish(:turquoise, :dusk, 30), (18, 140), (7, 187)),
  Rarity(Wish(:red, :mercury), Wish(:green, :firefly, 40), (6, 146), (12, 199)),
  Rarity(Wish(:gold, :dusk), Wish(:silver, :dusk, 30), (5, 175), (9, 217)),
  Rarity(Wish(:rose, :mercury), Wish(:orange, :candle, 30), (7, 206), (5, 143)),
  Rarity(Wish(:violet, :window), Wish(:green, :window, 30), (14, 138), (5, 195)),
  Rarity(Wish(:turquoise, :dusk), Wish(:black, :mercury, 40), (10, 179), (6, 134)),
  Rarity(Wish(:gold, :window), Wish(:orange, :firefly, 30), (5, 173), (16, 219)),
  Rarity(Wish(:red, :candle), Wish(:silver, :dusk), (15, 214), (6, 166)),
  Rarity(Wish(:blue, :window), Wish(:rose, :mercury, 40), (6, 158), (9, 225)),
  Rarity(Wish(:black, :sodium), Wish(:orange, :mercury, 40), (7, 229), (3, 132)),
  Rarity(Wish(:gold, :dusk), Wish(:green, :window, 60), (13, 228), (5, 184)),
  Rarity(Wish(:violet, :dusk), Wish(:red, :mercury, 30), (12, 211), (5, 154)),
  Rarity(Wish(:silver, :window), Wish(:black, :candle, 60), (4, 135), (5, 190)),
  Rarity(Wish(:gold, :firefly), Wish(:rose, :mercury, 60), (10, 249), (6, 183)),
  Rarity(Wish(:blue, :dusk), Wish(:orange, :dusk, 60), (3, 140), (17, 239)),
  Rarity(Wish(:turquoise, :window), Wish(:red, :window, 50), (14, 231), (5, 163)),
  Rarity(Wish(:black, :mercury), Wish(:green, :candle, 50), (8, 209), (5, 210)),
  Rarity(Wish(:silver, :dusk), Wish(:rose, :dusk, 30), (11, 223), (4, 167)),
  Rarity(Wish(:violet, :window), Wish(:gold, :mercury), (7, 203), (18, 155)),
  Rarity(Wish(:orange, :firefly), Wish(:red, :mercury, 40), (13, 219), (7, 151)),
  Rarity(Wish(:blue, :dusk), Wish(:black, :window, 40), (3, 129), (4, 273)),
  Rarity(Wish(:rose, :mercury), Wish(:green, :firefly, 30), (18, 195), (14, 143)),
  Rarity(Wish(:turquoise, :dusk), Wish(:silver, :window, 30), (4, 169), (7, 237)),
  Rarity(Wish(:gold, :dusk), Wish(:red, :candle, 30), (11, 232), (4, 183)),
  Rarity(Wish(:orange, :mercury), Wish(:violet, :window, 30), (16, 158), (8, 206)),
  Rarity(Wish(:silver, :dusk), Wish(:black, :candle, 60), (3, 128), (7, 192)),
  Rarity(Wish(:blue, :mercury), Wish(:green, :window, 30), (7, 138), (4, 196)),
  Rarity(Wish(:gold, :dusk), Wish(:orange, :firefly, 40), (5, 181), (18, 228)),
  Rarity(Wish(:turquoise, :window), Wish(:rose, :window, 30), (15, 229), (5, 162)),
  Rarity(Wish(:black, :firefly), Wish(:red, :mercury, 40), (4, 141), (7, 231)),
  Rarity(Wish(:silver, :dusk), Wish(:green, :window, 50), (3, 166), (5, 216)),
  Rarity(Wish(:rose, :mercury), Wish(:gold, :candle, 40), (8, 203), (6, 150)),
  Rarity(Wish(:blue, :window), Wish(:orange, :dusk, 60), (17, 240), (4, 145)),
  Rarity(Wish(:turquoise, :mercury), Wish(:green, :mercury, 30), (5, 189), (6, 138)),
  Rarity(Wish(:gold, :window), Wish(:red, :candle), (6, 169), (15, 215)),
  Rarity(Wish(:orange, :firefly), Wish(:rose, :mercury, 40), (13, 156), (16, 217)),
  Rarity(Wish(:red, :dusk), Wish(:silver, :dusk, 60), (18, 275), (4, 208)),
  Rarity(Wish(:black, :mercury), Wish(:violet, :window, 60), (3, 162), (7, 163)),
  Rarity(Wish(:blue, :dusk), Wish(:rose, :dusk, 30), (3, 155), (16, 233)),
  Rarity(Wish(:turquoise, :window), Wish(:gold, :mercury), (4, 200), (9, 163)),
  Rarity(Wish(:orange, :dusk), Wish(:green, :dusk, 60), (3, 197), (18, 230)),
  Rarity(Wish(:silver, :window), Wish(:violet, :mercury, 30), (16, 219), (6, 162)),
  Rarity(Wish(:red, :dusk), Wish(:rose, :dusk, 30), (4, 169), (13, 218)),
  Rarity(Wish(:gold, :window), Wish(:black, :mercury, 50), (6, 189), (4, 189)),
  Rarity(Wish(:blue, :mercury), Wish(:turquoise, :dusk, 30), (13, 140), (6, 190)),
  Rarity(Wish(:orange, :window), Wish(:silver, :window, 30), (4, 164), (6, 213)),
  Rarity(Wish(:green, :dusk), Wish(:rose, :dusk, 60), (4, 181), (17, 254)),
  Rarity(Wish(:orange, :candle), Wish(:red, :mercury, 50), (4, 158), (9, 237)),
  Rarity(Wish(:turquoise, :window), Wish(:silver, :window, 60), (5, 164), (4, 239)),
  Rarity(Wish(:blue, :mercury), Wish(:gold, :dusk, 50), (5, 134), (6, 226)),
  Rarity(Wish(:rose, :window), Wish(:violet, :dusk, 40), (16, 214), (6, 155)),
  Rarity(Wish(:orange, :mercury), Wish(:black, :mercury, 60), (4, 136), (10, 199)),
  Rarity(Wish(:green, :dusk), Wish(:red, :window, 50), (4, 178), (16, 240)),
  Rarity(Wish(:gold, :mercury), Wish(:silver, :mercury, 50), (5, 210), (5, 177)),
  Rarity(Wish(:turquoise, :window), Wish(:rose, :dusk, 40), (16, 236), (4, 160)),
]
