// Painting a whole cabinet at once would freeze the page, so its beetles get a frame each.

var last_turn_on_screen = 0.0
var last_turn_off_screen = 0.0

// Those that are off the screen get a turn only after a frame that none on it wanted.
pub fn take_turn(frame: F64, previous_frame: F64, is_on_screen: Bool) -> Bool {
  if is_on_screen { return replace(edit @last_turn_on_screen, frame) != frame }
  @last_turn_on_screen < previous_frame and replace(edit @last_turn_off_screen, frame) != frame
}
