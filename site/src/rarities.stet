// The rare changes of color that are asked for after the written letters. scout/ found them.
//
// A saved album finds each request by its number, so don't add, move or change a row.
import ./lamps { Lamp, Light, Tilt }
import ./layers { LayerCount, Record, Thickness }

// A collector asks for the colors that the example has under these two lights.
pub data Rarity { example: Record, first: Light, second: Light }

fn Rarity.new(
  outer: (LayerCount, Thickness),
  inner: (LayerCount, Thickness),
  face_on: Lamp,
  tilted: Lamp,
  tilt: Tilt,
) -> Rarity {
  Rarity {
    example: Record(outer, inner),
    first: Light { lamp: face_on },
    second: Light { lamp: tilted, tilt },
  }
}

// The first is number 0. The rarest go round for ever.
pub fn rarity(number: Size) -> Rarity {
  rising.get(number) else rarest[(number - rising.size) % rarest.size]
}

const rising: List<Rarity> = [
  // Between 1 in 100 and 1 in 200 of all records make each of these changes.
  Rarity((14, 166), (8, 266), :dusk, :candle, 40),      // turquoise to rose
  Rarity((13, 200), (10, 258), :firefly, :window, 60),  // orange to silver
  Rarity((8, 218), (7, 135), :mercury, :mercury, 40),   // blue to gold
  Rarity((13, 245), (3, 259), :sodium, :firefly, 50),   // black to red
  Rarity((12, 150), (3, 244), :candle, :dusk, 50),      // rose to violet
  Rarity((4, 187), (13, 241), :window, :firefly, 50),   // gold to orange
  Rarity((6, 223), (7, 175), :dusk, :mercury, 60),      // green to turquoise
  Rarity((7, 151), (7, 204), :window, :sodium, 60),     // rose to black
  Rarity((10, 194), (12, 148), :window, :mercury, 50),  // violet to blue
  Rarity((4, 134), (10, 202), :dusk, :firefly, 40),     // rose to green

  // Between 1 in 200 and 1 in 400 make these.
  Rarity((5, 163), (9, 220), :window, :candle, 30),    // silver to red
  Rarity((9, 147), (7, 255), :mercury, :mercury, 60),  // violet to orange
  Rarity((13, 157), (5, 227), :window, :dusk, 60),     // blue to turquoise
  Rarity((5, 244), (16, 172), :candle, :firefly, 40),  // green to orange
  Rarity((14, 160), (11, 197), :window, :mercury, 0),  // silver to gold
  Rarity((15, 221), (14, 164), :candle, :dusk, 0),     // red to turquoise
  Rarity((8, 155), (5, 215), :firefly, :mercury, 30),  // orange to blue
  Rarity((8, 225), (4, 128), :dusk, :dusk, 50),        // rose to gold
  Rarity((5, 172), (5, 173), :window, :mercury, 30),   // green to black
  Rarity((9, 200), (13, 147), :mercury, :dusk, 40),    // violet to turquoise
]

// At most 1 in 400 make these.
const rarest: List<Rarity> = [
  Rarity((7, 167), (5, 237), :sodium, :window, 60),      // black to silver
  Rarity((16, 148), (3, 240), :candle, :candle, 40),     // rose to orange
  Rarity((8, 215), (6, 237), :firefly, :mercury, 50),    // red to gold
  Rarity((8, 223), (5, 158), :sodium, :dusk, 60),        // black to turquoise
  Rarity((9, 164), (9, 215), :window, :window, 40),      // silver to violet
  Rarity((6, 135), (4, 209), :mercury, :dusk, 40),       // blue to green
  Rarity((4, 151), (4, 257), :candle, :candle, 60),      // black to orange
  Rarity((11, 163), (15, 218), :firefly, :mercury, 40),  // gold to rose
  Rarity((5, 164), (4, 239), :window, :window, 60),      // turquoise to silver
  Rarity((15, 197), (3, 128), :dusk, :sodium, 50),       // red to black
  Rarity((9, 159), (5, 220), :window, :firefly, 0),      // blue to orange
  Rarity((15, 197), (11, 148), :mercury, :candle, 40),   // rose to green
  Rarity((6, 181), (16, 219), :dusk, :dusk, 60),         // gold to turquoise
  Rarity((12, 201), (5, 153), :window, :mercury, 60),    // red to violet
  Rarity((3, 130), (9, 191), :dusk, :sodium, 40),        // silver to black
  Rarity((6, 151), (16, 195), :mercury, :firefly, 30),   // orange to green
  Rarity((14, 156), (15, 199), :window, :window, 30),    // rose to blue
  Rarity((9, 183), (16, 233), :candle, :dusk, 40),       // gold to silver
  Rarity((6, 164), (4, 246), :sodium, :mercury, 60),     // black to turquoise
  Rarity((3, 216), (15, 210), :firefly, :candle, 50),    // red to green
  Rarity((6, 197), (15, 255), :window, :dusk, 60),       // orange to violet
  Rarity((12, 200), (8, 139), :mercury, :sodium, 60),    // rose to black
  Rarity((6, 173), (15, 215), :dusk, :dusk, 40),         // gold to blue
  Rarity((4, 164), (16, 224), :window, :window, 30),     // silver to red
  Rarity((4, 209), (6, 151), :mercury, :mercury, 40),    // violet to turquoise
  Rarity((4, 179), (13, 230), :dusk, :firefly, 40),      // gold to orange
  Rarity((16, 150), (4, 232), :candle, :window, 60),     // rose to green
  Rarity((5, 154), (9, 237), :sodium, :mercury, 50),     // black to red
  Rarity((8, 164), (16, 204), :dusk, :firefly, 0),       // silver to orange
  Rarity((16, 159), (6, 206), :window, :window, 50),     // blue to turquoise
  Rarity((9, 225), (6, 155), :mercury, :mercury, 40),    // violet to rose
  Rarity((4, 219), (6, 217), :sodium, :dusk, 50),        // black to green
  Rarity((6, 169), (15, 215), :window, :candle, 0),      // gold to red
  Rarity((13, 156), (16, 217), :firefly, :mercury, 40),  // orange to rose
  Rarity((10, 222), (4, 167), :dusk, :dusk, 40),         // silver to violet
  Rarity((7, 224), (8, 169), :sodium, :window, 60),      // black to turquoise
  Rarity((5, 153), (11, 222), :mercury, :mercury, 40),   // blue to red
  Rarity((8, 175), (14, 220), :firefly, :dusk, 30),      // green to silver
  Rarity((5, 234), (7, 177), :candle, :mercury, 60),     // gold to turquoise
  Rarity((10, 194), (3, 129), :window, :sodium, 40),     // orange to black
  Rarity((3, 155), (16, 233), :dusk, :dusk, 30),         // blue to rose
  Rarity((8, 240), (14, 152), :mercury, :mercury, 50),   // violet to red
  Rarity((4, 238), (4, 272), :window, :firefly, 50),     // black to gold
  Rarity((16, 221), (6, 172), :dusk, :dusk, 60),         // green to turquoise
  Rarity((4, 158), (9, 237), :candle, :mercury, 50),     // orange to red
  Rarity((13, 218), (7, 164), :window, :window, 40),     // silver to rose
  Rarity((14, 220), (7, 170), :dusk, :dusk, 30),         // green to violet
  Rarity((3, 158), (8, 219), :firefly, :mercury, 30),    // gold to orange
  Rarity((14, 128), (3, 143), :window, :window, 50),     // blue to black
  Rarity((6, 166), (12, 214), :candle, :dusk, 0),        // red to silver
  Rarity((5, 165), (8, 254), :window, :mercury, 60),     // turquoise to rose
  Rarity((5, 197), (16, 262), :dusk, :dusk, 60),         // orange to violet
  Rarity((8, 190), (10, 147), :mercury, :sodium, 40),    // silver to black
  Rarity((4, 177), (15, 226), :window, :window, 60),     // gold to green
  Rarity((9, 238), (6, 158), :candle, :mercury, 50),     // red to rose
  Rarity((3, 140), (14, 239), :dusk, :dusk, 60),         // blue to orange
  Rarity((4, 144), (6, 230), :firefly, :window, 60),     // black to green
  Rarity((6, 165), (4, 196), :candle, :mercury, 30),     // gold to silver
  Rarity((14, 138), (5, 195), :window, :dusk, 30),       // violet to turquoise
  Rarity((5, 143), (12, 199), :mercury, :sodium, 50),    // red to orange
  Rarity((4, 169), (15, 247), :candle, :dusk, 50),       // gold to rose
  Rarity((4, 207), (6, 142), :mercury, :window, 30),     // blue to silver
  Rarity((6, 171), (16, 223), :firefly, :window, 30),    // green to red
  Rarity((7, 229), (3, 132), :sodium, :mercury, 40),     // black to orange
  Rarity((5, 161), (16, 211), :dusk, :dusk, 30),         // rose to violet
  Rarity((5, 184), (5, 150), :window, :mercury, 0),      // turquoise to silver
  Rarity((11, 232), (4, 183), :dusk, :candle, 30),       // gold to red
  Rarity((15, 197), (11, 146), :mercury, :firefly, 30),  // rose to green
  Rarity((3, 129), (4, 273), :dusk, :window, 40),        // blue to black
  Rarity((7, 156), (5, 218), :firefly, :mercury, 50),    // orange to silver
  Rarity((8, 226), (4, 173), :window, :dusk, 40),        // gold to violet
  Rarity((6, 146), (12, 199), :mercury, :candle, 50),    // red to green
  Rarity((12, 240), (4, 168), :dusk, :dusk, 50),         // turquoise to rose
  Rarity((4, 135), (5, 190), :window, :candle, 60),      // silver to black
  Rarity((13, 219), (7, 151), :firefly, :mercury, 40),   // orange to red
  Rarity((12, 207), (13, 167), :window, :window, 40),    // gold to blue
  Rarity((7, 206), (5, 143), :mercury, :dusk, 30),       // rose to violet
  Rarity((13, 237), (4, 160), :window, :window, 60),     // turquoise to orange
  Rarity((8, 209), (5, 210), :mercury, :candle, 50),     // black to green
  Rarity((5, 175), (9, 217), :dusk, :dusk, 30),          // gold to silver
  Rarity((4, 155), (7, 257), :window, :mercury, 60),     // blue to red
  Rarity((4, 200), (16, 262), :dusk, :dusk, 60),         // orange to rose
  Rarity((3, 162), (7, 163), :mercury, :window, 60),     // black to violet
  Rarity((5, 222), (3, 168), :dusk, :dusk, 60),          // silver to turquoise
  Rarity((5, 168), (12, 233), :firefly, :mercury, 50),   // green to red
  Rarity((15, 229), (4, 152), :window, :dusk, 30),       // blue to rose
  Rarity((16, 183), (9, 238), :candle, :mercury, 50),    // gold to orange
  Rarity((14, 199), (6, 157), :window, :window, 40),     // red to turquoise
  Rarity((3, 128), (7, 192), :dusk, :candle, 60),        // silver to black
  Rarity((13, 216), (12, 158), :window, :mercury, 0),    // violet to green
  Rarity((8, 203), (6, 150), :mercury, :candle, 40),     // rose to gold
  Rarity((9, 240), (4, 145), :window, :dusk, 60),        // blue to orange
  Rarity((4, 141), (7, 231), :firefly, :mercury, 40),    // black to red
  Rarity((16, 229), (9, 181), :window, :dusk, 40),       // green to silver
  Rarity((4, 193), (6, 146), :mercury, :mercury, 30),    // blue to turquoise
  Rarity((3, 184), (9, 238), :candle, :dusk, 30),        // orange to red
  Rarity((14, 158), (13, 205), :window, :window, 30),    // rose to violet
  Rarity((3, 196), (7, 198), :mercury, :mercury, 60),    // gold to black
  Rarity((3, 203), (6, 235), :dusk, :dusk, 60),          // orange to green
  Rarity((16, 219), (6, 162), :window, :mercury, 30),    // silver to violet
  Rarity((3, 167), (7, 209), :dusk, :dusk, 40),          // red to turquoise
  Rarity((7, 190), (8, 254), :candle, :mercury, 60),     // orange to rose
  Rarity((13, 228), (5, 184), :dusk, :window, 60),       // gold to green
  Rarity((4, 236), (9, 162), :mercury, :dusk, 60),       // black to blue
  Rarity((15, 229), (5, 162), :window, :window, 30),     // turquoise to rose
  Rarity((5, 174), (12, 244), :candle, :mercury, 60),    // gold to red
  Rarity((5, 220), (3, 168), :dusk, :window, 30),        // silver to orange
  Rarity((5, 189), (6, 138), :mercury, :mercury, 30),    // turquoise to green
  Rarity((12, 215), (5, 156), :window, :dusk, 40),       // rose to violet
  Rarity((11, 223), (9, 152), :mercury, :dusk, 50),      // blue to silver
  Rarity((4, 192), (9, 245), :window, :window, 60),      // gold to orange
  Rarity((10, 179), (6, 134), :dusk, :mercury, 40),      // turquoise to black
  Rarity((7, 138), (4, 196), :mercury, :window, 30),     // blue to green
  Rarity((4, 169), (13, 218), :dusk, :dusk, 30),         // red to rose
  Rarity((5, 215), (14, 140), :window, :mercury, 30),    // violet to gold
  Rarity((3, 241), (4, 277), :dusk, :dusk, 50),          // black to orange
  Rarity((4, 202), (6, 151), :mercury, :mercury, 40),    // silver to turquoise
  Rarity((5, 221), (3, 161), :window, :dusk, 50),        // red to blue
  Rarity((8, 226), (6, 167), :mercury, :mercury, 40),    // green to rose
  Rarity((14, 213), (6, 172), :dusk, :window, 40),       // gold to silver
  Rarity((16, 158), (8, 206), :mercury, :window, 30),    // orange to violet
]
