// An adult beetle, and the larvae that two of them have.
import json { Json }
import ./heredity
import ./layers { Diet, Record, Shell }

pub type Origin = wild | gift | bred(mother: Int, father: Int)
pub Origin is Json

pub data Beetle is Json { key id: Int, record: Record, diet: Diet = :oak, origin: Origin = :wild }

// The shell isn't stored, so there's no stretched copy of the layers for a child to inherit.
pub fn Beetle.shell(self) -> Shell { @record.grow(@diet) }

pub fn Beetle.name(self) -> Text { name_of(@id) }

const gems: List<Text> = [
  "Beryl", "Lapis", "Amber", "Opal", "Jasper", "Zircon", "Peridot", "Onyx", "Topaz", "Agate",
  "Spinel", "Coral", "Mica", "Garnet", "Jade", "Pyrite", "Iolite", "Pearl", "Citrine", "Flint",
  "Sard", "Quartz", "Galena", "Nacre", "Rutile", "Jet", "Kyanite", "Sphene", "Larimar", "Tektite",
]

// The names go round again with a number after them, so that no two beetles share one.
pub fn name_of(id: Int) -> Text {
  gem = gems[id.floor_mod(gems.size)]
  if id < gems.size { gem } else { "{gem} {id / gems.size + 1}" }
}

expect name_of(0) == "Beryl" and name_of(29) == "Tektite" and name_of(31) == "Lapis 2"

pub data Larvae is Json { mother: Int, father: Int, records: List<Record> }

pub fn mate(mother: Beetle, father: Beetle, seed: Int) -> Larvae {
  records = heredity.brood(mother.record, father.record, seed)
  Larvae { mother: mother.id, father: father.id, records }
}

// Had the parents been raised on anything else, they would have had just the same larvae.
pub proof fn diet_is_not_inherited(
  mother: Beetle,
  father: Beetle,
  hers: Diet,
  his: Diet,
  seed: Int,
) {
  claim mate(Beetle { ..mother, diet: hers }, Beetle { ..father, diet: his }, seed)
    == mate(mother, father, seed)
}

pub fn Larvae.raise(self, diet: Diet, first_id: Int) -> List<Beetle> {
  claim result.map(adult => adult.record) == @records
  claim every adult in result { adult.diet == diet }

  origin = Origin.bred(@mother, @father)
  List.filled_by(@records.size, i => Beetle { id: first_id + i, record: @records[i], diet, origin })
}
