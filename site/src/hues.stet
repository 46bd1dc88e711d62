// A color on the screen, and the word that a collector has for it.

// Each channel is in sRGB.
pub data Color { red: u8, green: u8, blue: u8 }

pub fn Color.css(self) -> Text { "rgb({@red} {@green} {@blue})" }

pub type Hue = red | orange | gold | green | turquoise | blue | violet | rose | silver | black

// A color is black if no channel reaches this.
const faintest = 56

pub fn Color.hue(self) -> Hue {
  claim every hue: Hue { (result == hue) == is_called(self, hue) }

  // Nobody is told that a beetle is red, green or blue unless that's the strongest light in it.
  claim if result == :red { @red > @green and @red > @blue }
  claim if result == :green { @green > @red and @green > @blue }
  claim if result == :blue { @blue > @red and @blue > @green }

  // A word for a mix of two lights is used only if the third is the weakest.
  claim if result is :orange | :gold { @blue < @red and @blue < @green }
  claim if result == :turquoise { @red < @green and @red < @blue }
  claim if result is :violet | :rose { @green < @red and @green < @blue }

  most = Int(max(@red, max(@green, @blue)))
  spread = most - Int(min(@red, min(@green, @blue)))
  if most < faintest { return :black }
  if spread * 4 < most { return :silver }

  // This is the usual color wheel, on which red is at 0°, green at 120° and blue at 240°.
  (red, green, blue) = (Int(@red), Int(@green), Int(@blue))
  if most == red { return hue_at(60 * (green - blue) / spread) }
  if most == green { return hue_at(120 + 60 * (blue - red) / spread) }
  hue_at(240 + 60 * (red - green) / spread)
}

table hue_at(degrees: Int) -> Hue {
  -20..=17  => :red
  18..=40   => :orange
  41..=74   => :gold
  75..=164  => :green
  165..=194 => :turquoise
  195..=254 => :blue
  255..=294 => :violet
  else      => :rose
}

// What each word means. Collectors judge by these borders, and saved albums are labeled by them, so
// they're stated here a second time, with no rounding and nothing that's shared with the code.
spec fn is_called(color: Color, hue: Hue) -> Bool {
  (red, green, blue) = (Int(color.red), Int(color.green), Int(color.blue))
  (strongest, weakest) = (max(max(red, green), blue), min(min(red, green), blue))
  if strongest <= 55 { return hue == :black }
  if 4 * weakest > 3 * strongest { return hue == :silver }

  // The angle runs from 0° to 360°, and is counted in parts of a degree, to keep it whole.
  degree = strongest - weakest
  angle = if red >= green >= blue {
    60 * (green - blue)
  } else if green >= red >= blue {
    60 * degree + 60 * (green - red)
  } else if green >= blue >= red {
    120 * degree + 60 * (blue - red)
  } else if blue >= green >= red {
    180 * degree + 60 * (blue - green)
  } else if blue >= red >= green {
    240 * degree + 60 * (red - green)
  } else {
    300 * degree + 60 * (red - blue)
  }

  match hue {
    :red => angle > 339 * degree or angle < 18 * degree
    :orange => 18 * degree <= angle < 41 * degree
    :gold => 41 * degree <= angle <= 74 * degree
    :green => 74 * degree < angle < 165 * degree
    :turquoise => 165 * degree <= angle <= 194 * degree
    :blue => 194 * degree < angle < 255 * degree
    :violet => 255 * degree <= angle < 295 * degree
    :rose => 295 * degree <= angle <= 339 * degree
    :silver | :black => false
  }
}

expect Color { red: 220, green: 20, blue: 60 }.hue() == :red
expect Color { red: 255, green: 140, blue: 0 }.hue() == :orange
expect Color { red: 255, green: 215, blue: 0 }.hue() == :gold
expect Color { red: 34, green: 139, blue: 34 }.hue() == :green
expect Color { red: 64, green: 224, blue: 208 }.hue() == :turquoise
expect Color { red: 65, green: 105, blue: 225 }.hue() == :blue
expect Color { red: 138, green: 43, blue: 226 }.hue() == :violet
expect Color { red: 255, green: 105, blue: 180 }.hue() == :rose
expect Color { red: 192, green: 192, blue: 200 }.hue() == :silver
expect Color { red: 40, green: 10, blue: 0 }.hue() == :black
