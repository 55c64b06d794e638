import ./samples { sample_trail }
import ./trail { Camp }

test "a camp's neighbors are the next ones up and down the trail, nearest first" {
  var trail = sample_trail()
  trail.camps["Fir"] = Camp { km: 24, capacity: 4 }
  neighbors = Neighbors.new(trail)
  expect neighbors.choices_for("Alder") == ["Alder", "Birch"]
  expect neighbors.choices_for("Birch") == ["Birch", "Fir", "Alder"]
  expect neighbors.choices_for("Dune") == ["Dune", "Cedar", "Elm"]
}

test "of equally near camps, the lower comes first, and then the first by name" {
  var trail = sample_trail()
  trail.camps["Aspen"] = Camp { km: 30, capacity: 4 }
  expect Neighbors.new(trail).choices_for("Birch") == ["Birch", "Alder", "Aspen", "Cedar"]
}

// The test takes cubic time.
type Positions = List<u8> where it.size <= 12

test "camps are neighbors just when none lies between them" (positions: Positions) {
  var trail = Trail { ..sample_trail(), camps: Map() }
  for at, position in positions {
    trail.camps["{at}"] = Camp { km: Km.units(position % 8), capacity: 1 }
  }

  neighbors = Neighbors.new(trail)
  for name, camp in trail.camps {
    expect neighbors.choices_for(name)[0] == name
    for other_name, other in trail.camps {
      (low, high) = (min(camp.km, other.km), max(camp.km, other.km))
      is_neighbor = not trail.camps.any((_, between) => low < between.km < high)
      expect neighbors.choices_for(name).has(other_name) == is_neighbor
    }
  }
}
