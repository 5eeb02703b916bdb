import ./rock { Grade, Rock }

// Returns the masses that a cube from 0 to 10 mm, which weighs 1,000 µg, gives to each layer.
fn split_at(elevations: [Int]) -> List<i128> {
  cell = Cell { bottom: 0, edge: 10, rock: Rock { density: 1, grade: 0 } }
  tally([cell], Plan { elevations: Cuts(elevations), cutoffs: Cuts([]) })[0].map(part => part.mass)
}

test "a cell is split in proportion to its height on each side" {
  expect split_at([3, 20]) == [300, 700, 0]
  expect split_at([1, 3, 6]) == [100, 200, 300, 400]
}

test "a cell that only touches an elevation isn't split" {
  expect split_at([0, 10]) == [0, 1000, 0]
}

test "rock outside the benches is kept, however far away they are" {
  expect split_at([10, Int.max_value()]) == [1000, 0, 0]
  expect split_at([Int.min_value(), 0]) == [0, 0, 1000]
}

// These are small, so that cells often meet elevations and grades often equal cut-offs.
type Elevation = i32 where -8 <= it <= 8
type SmallEdge = u32 where 1 <= it <= 9
type LowGrade = u32 where it <= 4

test "matches a model that files each millimetre of height by itself" (
  cubes: List<(Elevation, SmallEdge, u16, LowGrade)>,
  elevations: Set<Elevation>,
  cutoffs: Set<LowGrade>,
) {
  var expected = List.filled(cutoffs.size + 1, List.filled(elevations.size + 1, Amount {}))
  var cells = List<Cell>()
  for (bottom, edge, density, grade) in cubes {
    cells.push(Cell { bottom, edge, rock: Rock { density, grade } })
    for z in Int(bottom)..Int(bottom) + edge {
      edit entry = expected[cutoffs.count(c => c <= grade)][elevations.count(e => e <= z)]
      entry.mass += i128(edge) * edge * density
      entry.mineral += i128(edge) * edge * density * grade
    }
  }

  plan = Plan {
    elevations: Cuts(elevations.map(elevation => Int(elevation))),
    cutoffs: Cuts(cutoffs.map(cutoff => Int(cutoff))),
  }

  expect tally(cells, plan) == expected
}
