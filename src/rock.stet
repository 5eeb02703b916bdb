// The rock's quantities. They're all whole numbers of small units, so nothing is rounded until it's
// printed.

// The longest edge of a cube, in millimetres. At 1,000 km, the densest and richest cube still has
// an Amount that fits in an i128.
pub const max_edge = 1_000_000_000

// The grade of pure mineral, in parts per million.
pub const pure_grade = 1_000_000

// The mass of that cube, in micrograms.
pub const max_mass: i128 = 65_535 * i128(max_edge) * max_edge * max_edge

pub type Edge = u32 where 1 <= it <= max_edge  // millimetres
pub type Grade = u32 where it <= pure_grade    // parts per million, by mass

// Density is in kilograms per cubic metre. Air has a density of 0.
pub data Rock { density: u16, grade: Grade }

pub const air = Rock { density: 0, grade: 0 }

// A cube of one kind of rock. `bottom` is an elevation in millimetres. Benches are horizontal, so
// where the cube is on the map doesn't matter.
pub data Cell { bottom: i32, edge: Edge, rock: Rock }

pub fn Cell.top(self) -> Int { Int(@bottom) + @edge }

pub spec fn volume(edge: Int) -> Int { edge * edge * edge }

pub spec fn fit_in_largest_cube(cells: [Cell]) -> Bool {
  cells.sum(cell => volume(cell.edge)) <= volume(max_edge)
}

// Some rock. Its mass is in micrograms, which is cubic millimetres times kilograms per cubic metre.
// `mineral` is mass times grade, which is the useful mineral in picograms.
pub data Amount { mass: i128 = 0, mineral: i128 = 0 }

// Whether real rock could have this mass and mineral, and weigh no more than `limit`.
pub spec fn Amount.is_up_to(self, limit: Int) -> Bool {
  0 <= @mass <= limit and 0 <= @mineral <= @mass * pure_grade
}

// Returns the rock in a horizontal slab of the cell that is `height` millimetres thick.
pub fn Cell.slab(self, height: Int) -> Amount {
  require 0 <= height <= @edge
  claim never panics
  claim result.mass == @edge * @edge * height * @rock.density
  claim result.mineral == result.mass * @rock.grade
  claim result.is_up_to(volume(@edge) * @rock.density)

  area: Int = @edge * @edge
  mass = i128(area) * height * @rock.density
  Amount { mass, mineral: mass * @rock.grade }
}

pub fn Amount.plus(self, other: Amount) -> Amount {
  Amount { mass: @mass + other.mass, mineral: @mineral + other.mineral }
}

// Returns the mass-weighted average grade, or none for no rock. It's to the nearest part per
// million, with halves going up.
pub fn Amount.average_grade(self) -> i128? {
  claim (result is none) == (@mass == 0)
  claim if result is some(grade) and @mass > 0 { -@mass <= 2 * (grade * @mass - @mineral) <= @mass }
  claim if result is some(grade) and @mass > 0 and @mineral >= 0 {
    2 * @mineral < (2 * grade + 1) * @mass  // A half is never left over.
  }

  if @mass == 0 { return none }
  @mineral.div_round(@mass, :half_up) else panic("a mass is never negative")
}
