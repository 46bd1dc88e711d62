// Searches for rare changes of color, and prints the rows of site/src/rarities.stet. Measuring a
// share takes too many shells to do while a player waits.
import parallel
import random
import /site/src/collectors
import /site/src/heredity
import /site/src/lamps { Lamp, Light, Tilt }
import /site/src/layers { Record, fewest_layers, most_layers, thickest, thinnest }
import /site/src/requests { Wish }
import /site/src/sight

// The share of each of these rows is from 1 in `easiest` to 1 in `hardest`.
data Level { rows: Size, easiest: Int, hardest: Int }

// Each lies well inside its bounds, so that a much smaller sample finds it there too.
const levels = [
  Level { rows: 10, easiest: 130, hardest: 145 },
  Level { rows: 10, easiest: 265, hardest: 285 },
  Level { rows: 121, easiest: 700, hardest: 5000 },
]

const sample_size = 1_000_000
const wild_sample_size = 100_000
const tilts: List<Tilt> = [0, 30, 40, 50, 60]
const lights: List<Light> = Lamp.all.flat_map(lamp => tilts.map(tilt => Light { lamp, tilt }))

data Change { first: Wish, second: Wish }

fn Change.is_made_by(self, record: Record) -> Bool {
  @first.is_met_by(record.grow(:oak)) and @second.is_met_by(record.grow(:oak))
}

// How many of a sample make one change, and the first few of those that might do as its hint.
data Sightings { count: Int = 0, records: List<Record> = [] }

data Idea { change: Change, hint: Record, one_in: Int }

fn any_record(seed: Int) -> Record {
  var rng = random.stream(1, seed)
  Record(
    (rng.between(fewest_layers, most_layers), rng.between(thinnest, thickest)),
    (rng.between(fewest_layers, most_layers), rng.between(thinnest, thickest)),
  )
}

// A gift brings the inner thickness, but the rest has to be bred, so it can't be far from a wild
// beetle's. There's also room to miss on every side.
fn is_in_reach(record: Record) -> Bool {
  if record.outer.thickness > 245 { return false }
  [record.outer, record.inner].all(
    stack => 3 <= stack.count <= 16 and thinnest + 3 <= stack.thickness <= thickest - 3
  )
}

// What a record looks like under each light, and whether that's easy to see.
fn looks(record: Record) -> List<(Wish, Bool)> {
  lights.map(light => {
    color = sight.color(record.grow(:oak), light)
    hue = color.hue()
    (Wish { hue, light }, hue == :black or max(color.red, max(color.green, color.blue)) >= 110)
  })
}

fn survey(records: [Record]) -> Map<Change, Sightings> {
  var found = Map<Change, Sightings>()
  for at, seen in parallel.map(records, looks) {
    for (first, is_first_bright) in seen.filter(((wish, _)) => wish.light.tilt == 0) {
      for (second, is_second_bright) in seen.filter(((wish, _)) => wish.hue != first.hue) {
        edit sightings = found.get_or_insert(Change { first, second }, Sightings {})
        sightings.count += 1
        is_usable = is_first_bright and is_second_bright and is_in_reach(records[at])
        if is_usable and sightings.records.size < 150 { sightings.records.push(records[at]) }
      }
    }
  }

  found
}

// How many of the records within so many nanometers of this one make the change.
fn Change.leeway(self, record: Record, nanometers: Int) -> Int {
  var count = 0
  for outer in -nanometers..=nanometers {
    for inner in -nanometers..=nanometers {
      near = Record(
        (record.outer.count, record.outer.thickness + outer),
        (record.inner.count, record.inner.thickness + inner),
      )
      if @is_made_by(near) { count += 1 }
    }
  }

  count
}

// The hint is the record with the most room for error, if that's enough.
fn Change.idea(self, sightings: Sightings) -> Idea? {
  fair = sightings.records.filter(record => @leeway(record, 1) == 9)
  hint = try fair.max_by(record => @leeway(record, 3))
  if @leeway(hint, 3) < 28 { return none }
  Idea { change: self, hint, one_in: sample_size / sightings.count }
}

fn Change.hues(self) -> List<Int> { [Int(@first.hue), Int(@second.hue)].sorted() }

fn Change.lamps(self) -> List<Int> { [Int(@first.light.lamp), Int(@second.light.lamp)].sorted() }

fn Change.is_like(self, other: Change) -> Bool {
  @hues() == other.hues() and @lamps() == other.lamps()
}

// How much this has in common with those before it, of which the latest count the most.
fn Change.staleness(self, before: [Change]) -> Int {
  var total = 0
  for age, other in before.reversed() {
    hues = @hues().count(hue => other.hues().has(hue))
    lamps = @lamps().count(lamp => other.lamps().has(lamp))
    total += 1000 * (2 * hues * hues + lamps) / (age + 1)
  }

  total
}

fn Idea.needs_a_new_beetle(self, hints: [Record]) -> Bool {
  not hints.has(@hint) and not hints[hints.size - 10..].any(recent => @change.is_made_by(recent))
}

fn Idea.row(self) -> Text {
  Change { first, second } = @change
  stacks = [@hint.outer, @hint.inner].map(stack => "({stack.count}, {stack.thickness})").join(", ")
  lamps = ":{first.light.lamp.name}, :{second.light.lamp.name}"
  "  Rarity({stacks}, {lamps}, {second.light.tilt}),  // {first.hue.name} to {second.hue.name}"
}

fn main() -> u8 {
  in_the_wild = survey(List.filled_by(wild_sample_size, heredity.wild))
  var rare = List<(Change, Sightings)>()
  for change, sightings in survey(List.filled_by(sample_size, any_record)) {
    is_wild = in_the_wild.get(change) is some(wild) and wild.count * 250 > wild_sample_size
    if sightings.count * 100 < sample_size and not is_wild { rare.push((change, sightings)) }
  }

  ideas = parallel.map(rare, ((change, seen)) => change.idea(seen)).filter_map(idea => idea)
  var asked = collectors.written.map(one => Change { first: one.first, second: one.second })
  var hints = collectors.written.map(one => one.example)
  for level in levels {
    for _ in 0..level.rows {
      chosen = ideas
          .filter(idea => level.easiest <= idea.one_in <= level.hardest)
          .filter(idea => not asked.any(other => other.is_like(idea.change)))
          .filter(idea => idea.needs_a_new_beetle(hints))
          .min_by(idea => idea.change.staleness(asked))
        else panic("a level has too few ideas")
      Console.print(chosen.row())
      asked.push(chosen.change)
      hints.push(chosen.hint)
    }

    Console.print("")
  }

  0
}
