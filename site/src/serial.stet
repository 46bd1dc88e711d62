// Tells one game from another. Each gives out the same ids, so an id alone can't.
import json { Json }

pub data Serial is Json {
  // Each Start over adds one.
  restarts: Int = 0,
  // This is drawn at a game's first move, since the count begins again if the save is lost.
  lot: Int? = none,
}

// Whether a game that had this serial is the one that now has the `later` one.
pub fn Serial.lives_on_as(self, later: Serial) -> Bool {
  @restarts == later.restarts and (@lot is none or @lot == later.lot)
}
