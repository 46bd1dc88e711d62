// Where a game's beetles may be, and how their ids tell them apart.
import ./beetle { Beetle, Larvae }

pub const cabinet_places = 24

// This holds of every game, whichever edition saved it.
pub fn is_sound(
  cabinet: [Beetle],
  young: [Beetle],
  larvae: Larvae?,
  delivered: [Beetle],
  next_id: Int,
) -> Bool {
  cabinet.size <= cabinet_places
    // A meal replaces the young, so there are none for it to lose.
    and (larvae is none or young.is_empty())
    // An id names one beetle in one place, so that no move can act on the wrong one.
    and has_good_ids(cabinet, next_id)
    and has_good_ids(young, next_id)
    and has_good_ids(delivered, next_id)
    and young.all(one => lacks(cabinet, one.id))
    and delivered.all(one => lacks(cabinet, one.id) and lacks(young, one.id))
}

// No two have the same id, and none has an id that's yet to be given out.
pub fn has_good_ids(beetles: [Beetle], next_id: Int) -> Bool {
  every at, beetle in beetles { beetle.id < next_id and lacks(beetles[..at], beetle.id) }
}

pub fn lacks(beetles: [Beetle], id: Int) -> Bool { beetles.all(beetle => beetle.id != id) }

pub spec fn without(beetles: [Beetle], id: Int) -> [Beetle] {
  beetles.filter(beetle => beetle.id != id)
}

pub proof fn removes_none(beetles: [Beetle], id: Int) {
  require lacks(beetles, id)
  claim without(beetles, id) == beetles
}

pub proof fn removes_just_one(beetles: [Beetle], at: Int, next_id: Int) {
  require has_good_ids(beetles, next_id), 0 <= at < beetles.size
  claim without(beetles, beetles[at].id) == beetles[..at] + beetles[at + 1..]

  id = beetles[at].id
  removes_none(beetles[..at], id)      // None before it has its id,
  removes_none(beetles[at + 1..], id)  // and nor has any after it.
}
