import ./model_file { ModelFile }
import ./octree

test "the hill has cells of several sizes, and weighs what its 4 m cells do one by one" {
  cells = octree.read_cells(ModelFile(model_bytes(:hill)))
  expect Set.of(cells.map(cell => cell.edge)).size > 3

  var kilograms = 0
  for east in -126..128 by 4 {
    for north in -126..128 by 4 {
      for elevation in 42..296 by 4 {
        kilograms += 64 * Int(hill_rock(east, north, elevation).density)
      }
    }
  }

  expect cells.sum(cell => cell.slab(cell.edge).mass) == i128(kilograms) * 1_000_000_000
}
