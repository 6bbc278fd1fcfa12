// The ways that a word can sound with its syllables swapped, as "fe-gi" becomes "gi-fe".

// Two swaps are enough for any order of three syllables, and to reverse up to five.
const max_swaps = 2

// The positions of two syllables that trade places.
pub data Swap { first: Size, second: Size }

// Making `swaps` in order takes `syllables` back to the original word.
pub data Arrangement { syllables: List<Text>, swaps: List<Swap> }

// Returns the arrangements by how they're spelled, each with as few swaps as possible. The word
// itself is among them.
pub fn arrangements(syllables: [Text]) -> Map<Text, Arrangement> {
  var found = Map<Text, Arrangement>()
  found[syllables.join("")] = Arrangement { syllables: copy syllables, swaps: [] }
  var latest = found.values()
  for _ in 0..max_swaps {
    latest = latest.flat_map(arrangement => one_swap_from(arrangement))
    for arrangement in latest {
      spelled = arrangement.syllables.join("")
      if not found.has(spelled) { found[spelled] = arrangement }
    }
  }

  found
}

fn one_swap_from(start: Arrangement) -> List<Arrangement> {
  var neighbors = List<Arrangement>()
  for second in 1..start.syllables.size {
    for first in 0..second {
      var neighbor = start
      neighbor.syllables.swap(first, second)
      neighbor.swaps.insert(0, Swap { first, second })
      neighbors.push(neighbor)
    }
  }

  neighbors
}
