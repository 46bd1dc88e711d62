// The saved game, and what the player is looking at.
import storage
import ./collectors
import ./game { Game }

live saved = storage.slot("beetles", Game())

pub live current = @saved.value
pub live request_number = @current.delivered.size
pub live request = collectors.request(@request_number)
