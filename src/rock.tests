const tonne: i128 = 1_000_000_000_000

fn metre_cube(density: u16, grade: Grade) -> Cell {
  Cell { bottom: 0, edge: 1000, rock: Rock { density, grade } }
}

test "mass is volume times density" {
  expect metre_cube(2000, 0).slab(1000).mass == 2 * tonne
  expect metre_cube(2000, 0).slab(500).mass == tonne
}

test "an average grade is weighted by mass, and not by volume" {
  heavy = metre_cube(3000, 800_000).slab(1000)
  light = metre_cube(1000, 400_000).slab(1000)
  expect heavy.plus(light).average_grade() == 700_000
}

test "an average grade's halves go up, whether or not that makes it even" {
  expect Amount { mass: 2, mineral: 1 }.average_grade() == 1
  expect Amount { mass: 2, mineral: 3 }.average_grade() == 2
  expect Amount { mass: 1000, mineral: 2499 }.average_grade() == 2
}

test "air has no average grade" {
  expect metre_cube(0, 500_000).slab(1000).average_grade() is none
}

test "the largest, densest and richest cube doesn't overflow" {
  cube = Cell { bottom: 0, edge: max_edge, rock: Rock { density: 65_535, grade: pure_grade } }
  expect cube.slab(max_edge).mass == tonne * 65_535 * 1_000_000_000_000_000
  expect cube.slab(max_edge).average_grade() == pure_grade
}
