// Makes blocks, and CSVs of them, for other modules' tests.
import random
import ./block { Block, Coordinate, Region, Span }
import ./rock { Rock }

pub const first_row = "x,y,z,dx,dy,dz,density,grade\n"
pub const with_rock = "x,y,z,dx,dy,dz,density,grade,rock"
pub const numbers = "0,0,0,1,1,1,2,5"  // One good block, without its line end.

// Each pair is a block's two faces along one axis, in millimetres.
pub fn block_at(x: (Int, Int), y: (Int, Int), z: (Int, Int), density: u16 = 2500) -> Block {
  region = Region { x: span(x), y: span(y), z: span(z) }
  Block { region, rock: Rock { density, grade: 0 }, line: 0 }
}

fn span(faces: (Int, Int)) -> Span { Span { low: Coordinate(faces.0), high: Coordinate(faces.1) } }

// It's air or one of two kinds of rock, in a space small enough that blocks often touch or overlap.
pub fn random_block(edit rng: random.Rng, line: Size) -> Block {
  x = random_faces(edit rng)
  y = random_faces(edit rng)
  z = random_faces(edit rng)
  Block { ..block_at(x, y, z, u16(rng.below(3))), line }
}

fn random_faces(edit rng: random.Rng) -> (Int, Int) {
  low = rng.below(6) - 3
  (low, low + 1 + rng.below(4))
}

pub fn shares_space(a: Block, b: Block) -> Bool {
  [(a.region.x, b.region.x), (a.region.y, b.region.y), (a.region.z, b.region.z)].all(
    ((p, q)) => max(p.low, q.low) < min(p.high, q.high)
  )
}

// Returns at least one block, and none that overlap. Each one's line is its position.
pub fn random_blocks(edit rng: random.Rng) -> List<Block> {
  var blocks = List<Block>()
  for _ in 0..=rng.below(100) {
    next = random_block(edit rng, blocks.size)
    if not blocks.any(other => shares_space(next, other)) { blocks.push(next) }
  }

  blocks
}
