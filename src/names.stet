// The towns' names. Each town has its own initial, so that one letter is enough to name a tower.
import ./steps { Level }
import ./streams

// Printed puzzles depend on these, and on their order.
const names_by_initial: List<List<Text>> = [
  ["Alder", "Amber", "Ashby", "Avoca"],
  ["Brill", "Bexley", "Brora", "Birch"],
  ["Corfe", "Cairn", "Clune", "Cobalt"],
  ["Dunlin", "Dover", "Delph", "Drift"],
  ["Egret", "Elgin", "Ember", "Eyrie"],
  ["Fable", "Finch", "Flint", "Fowey"],
  ["Gale", "Garnet", "Glebe", "Gorse"],
  ["Heron", "Hazel", "Hythe", "Haven"],
  ["Ivory", "Islay", "Ilkley", "Inlet"],
  ["Jasper", "Jetty", "Jura", "Juno"],
]

// Returns a name for each of the ten possible towns, from A to J.
pub fn for_seed(seed: u64, level: Level?) -> List<Text> {
  var rng = streams.for_names(seed, level)
  var names = List<Text>()
  for choices in names_by_initial { names.push(choices[rng.below(choices.size)]) }
  names
}

pub fn initial(town: Size) -> Text { names_by_initial[town][0][..1] }

// The town that has this initial, which may be a capital or a small letter.
pub fn town_of(letter: Str) -> Size? {
  names_by_initial.find_where(names => names[0][..1] == letter.upper_ascii())
}

test "an initial in either case leads back to its town" {
  town = each(0..10)
  expect town_of(initial(town)) == town and town_of(initial(town).lower_ascii()) == town
}

test "the initials run from A to J" (seed: u64, level: Level?) {
  expect for_seed(seed, level).map(name => "{name[..1]}").join("") == "ABCDEFGHIJ"
}

test "each grade of a number has names of its own" {
  levels: List<Level?> = [none, :easy, :medium, :hard]
  seed = u64(each(0..20))
  expect Set.of(levels.map(level => for_seed(seed, level))).size == 4
}
