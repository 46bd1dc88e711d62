// The saved game, and what the player is looking at.
import storage
import ./collectors
import ./game { Game }

live saved = storage.slot("beetles", Game())

pub live current = @saved.value
pub live request_number = @current.delivered.size
pub live request = collectors.request(@request_number)

var inspected_id = 0

// If the beetle on the bench has gone, perhaps in another tab, another takes its place.
pub live inspected = @current.find(@inspected_id) else (@current.young + @current.cabinet).first()

pub fn inspect(id: Int) { @inspected_id = id }
