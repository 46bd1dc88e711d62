fn word_for(red: u8, green: u8, blue: u8) -> Hue { Color { red, green, blue }.hue() }

// Each pair lies on either side of a border. With 240 as the strongest channel, a level is 0.25°.
test word_for {
  240, 71, 0    => :red
  240, 72, 0    => :orange
  240, 163, 0   => :orange
  240, 164, 0   => :gold
  184, 240, 0   => :gold
  183, 240, 0   => :green
  0, 240, 179   => :green
  0, 240, 180   => :turquoise
  0, 184, 240   => :turquoise
  0, 183, 240   => :blue
  59, 0, 240    => :blue
  60, 0, 240    => :violet
  219, 0, 240   => :violet
  220, 0, 240   => :rose
  240, 0, 84    => :rose
  240, 0, 83    => :red
  56, 0, 0      => :red
  55, 0, 0      => :black
  200, 150, 150 => :red
  200, 151, 151 => :silver
  56, 56, 56    => :silver
  55, 55, 55    => :black
}
