// A color on the screen, and the word that a collector has for it.

// Each channel is in sRGB.
pub data Color { red: u8, green: u8, blue: u8 }

pub fn Color.css(self) -> Text { "rgb({@red} {@green} {@blue})" }

pub type Hue = red | orange | gold | green | turquoise | blue | violet | rose | silver | black

// A color is black if no channel reaches this.
const faintest = 56

pub fn Color.hue(self) -> Hue {
  // Nobody is told that a beetle is red, green or blue unless that's the strongest light in it.
  claim if result == :red { @red > @green and @red > @blue }
  claim if result == :green { @green > @red and @green > @blue }
  claim if result == :blue { @blue > @red and @blue > @green }

  most = Int(max(@red, max(@green, @blue)))
  spread = most - Int(min(@red, min(@green, @blue)))
  if most < faintest { return :black }
  if spread * 4 < most { return :silver }

  // This is the usual color wheel, on which red is at 0°, green at 120° and blue at 240°.
  (red, green, blue) = (Int(@red), Int(@green), Int(@blue))
  if most == red { return hue_at(60 * (green - blue) / spread) }
  if most == green { return hue_at(120 + 60 * (blue - red) / spread) }
  hue_at(240 + 60 * (red - green) / spread)
}

table hue_at(degrees: Int) -> Hue {
  -20..=17  => :red
  18..=40   => :orange
  41..=74   => :gold
  75..=164  => :green
  165..=194 => :turquoise
  195..=254 => :blue
  255..=294 => :violet
  else      => :rose
}

expect Color { red: 220, green: 20, blue: 60 }.hue() == :red
expect Color { red: 255, green: 140, blue: 0 }.hue() == :orange
expect Color { red: 255, green: 215, blue: 0 }.hue() == :gold
expect Color { red: 34, green: 139, blue: 34 }.hue() == :green
expect Color { red: 64, green: 224, blue: 208 }.hue() == :turquoise
expect Color { red: 65, green: 105, blue: 225 }.hue() == :blue
expect Color { red: 138, green: 43, blue: 226 }.hue() == :violet
expect Color { red: 255, green: 105, blue: 180 }.hue() == :rose
expect Color { red: 192, green: 192, blue: 200 }.hue() == :silver
expect Color { red: 40, green: 10, blue: 0 }.hue() == :black
