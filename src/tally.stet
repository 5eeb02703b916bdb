// Adds up cells by layer and grade band. The layers are the intervals between the bench elevations,
// so the first is below the benches and the last is above them.
import ./cuts { Cuts }
import ./plan { Plan }
import ./rock { Amount, Cell, fit_in_largest_cube, max_mass, volume }

// With no elevations and no cut-offs, it has one layer and one band.
const undivided = Plan { elevations: Cuts([]), cutoffs: Cuts([]) }

// Returns the rock in each band and layer, as `result[band][layer]`.
pub fn tally(cells: [Cell], plan: Plan) -> List<List<Amount>> {
  proved require fit_in_largest_cube(cells)
  claim never panics
  claim terminates
  claim is_tally(result, plan)

  // Each entry has the part of each cell of its band that lies in its layer, and nothing else.
  claim every band in 0..result.size {
    every layer in 0..result[band].size {
      result[band][layer].mass == cells.sum(cell => share(cell, plan, band, layer))
        and result[band][layer].mineral
          == cells.sum(cell => share(cell, plan, band, layer) * cell.rock.grade)
    }
  }

  // No rock is lost or counted twice, wherever the benches and bands are.
  claim result.sum(layers => total_mass(layers)) == cells.sum(cell => slab_mass(cell, cell.edge))

  empty_band = List.filled(plan.elevations.interval_count(), Amount {})
  var bands = List.filled(plan.cutoffs.interval_count(), empty_band)
  for at, cell in cells {
    invariant has_shape(bands, plan)
    invariant every band in 0..bands.size {
      every layer in 0..bands[band].size {
        bands[band][layer].mass == cells[..at].sum(done => share(done, plan, band, layer))
          and bands[band][layer].mineral
            == cells[..at].sum(done => share(done, plan, band, layer) * done.rock.grade)
      }
    }

    invariant bands.sum(layers => total_mass(layers))
      == cells[..at].sum(done => slab_mass(done, done.edge))

    invariant bands.sum(layers => total_mass(layers))
      <= 65_535 * cells[..at].sum(done => volume(done.edge))
    invariant every layers in bands {
      every amount in layers {
        amount.is_up_to(65_535 * cells[..at].sum(done => volume(done.edge)))
      }
    }

    prove cells[..at].sum(done => volume(done.edge)) + volume(cell.edge)
      <= cells.sum(each => volume(each.edge))
    prove slab_mass(cell, cell.edge) <= 65_535 * volume(cell.edge)
    spread(cell, plan.elevations, edit bands[plan.cutoffs.interval_of(cell.rock.grade)])
  }

  bands
}

// Returns the total of the cells, whatever their elevations and grades.
pub fn all_rock(cells: [Cell]) -> Amount {
  proved require fit_in_largest_cube(cells)
  claim result.is_up_to(max_mass)

  tally(cells, undivided)[0][0]  // That's the only band's only layer.
}

// Adds a cell to the layers that it reaches into, from its bottom up.
fn spread(cell: Cell, elevations: Cuts, edit layers: List<Amount>) {
  require layers.size == elevations.points.size + 1
  proved require every amount in layers { amount.is_up_to(max_mass - slab_mass(cell, cell.edge)) }
  claim never panics
  claim terminates
  claim every i, amount in layers {
    amount.is_up_to((old layers)[i].mass + slab_mass(cell, cell.edge))
  }

  claim layers.size == (old layers).size
  claim every i in 0..layers.size {
    has_gained(layers[i], (old layers)[i], cell, height_in(cell, elevations, i))
  }

  claim total_mass(layers) == total_mass(old layers) + slab_mass(cell, cell.edge)

  var low = Int(cell.bottom), layer: Int = elevations.interval_of(cell.bottom)
  while layer < elevations.points.size and elevations.points[layer] < cell.top() {
    // The layers below this one have their parts of the cell, and `low` is where the rest begins.
    invariant every i in 0..layer {
      has_gained(layers[i], (old layers)[i], cell, height_in(cell, elevations, i))
    }

    invariant low
      == if layer == 0 { cell.bottom } else { max(Int(cell.bottom), elevations.points[layer - 1]) }

    invariant total_mass(layers) == total_mass(old layers) + slab_mass(cell, low - cell.bottom)

    invariant every i in layer..layers.size { layers[i] == (old layers)[i] }

    high = elevations.points[layer]
    layers[layer] = layers[layer].plus(cell.slab(high - low))
    prove has_gained(layers[layer], (old layers)[layer], cell, high - low)
    low = high
    layer += 1
  }

  prove cell.top() - low == height_in(cell, elevations, layer)
  prove every i in layer + 1..layers.size { height_in(cell, elevations, i) == 0 }
  layers[layer] = layers[layer].plus(cell.slab(cell.top() - low))
}

// There's an amount for each band and layer, and any total of them fits in an Amount.
pub spec fn is_tally(bands: [List<Amount>], plan: Plan) -> Bool {
  has_shape(bands, plan)
    and (every layers in bands {
      every amount in layers { amount.is_up_to(max_mass) }
    })
    and bands.sum(layers => total_mass(layers)) <= max_mass
}

spec fn has_shape(bands: [List<Amount>], plan: Plan) -> Bool {
  bands.size == plan.cutoffs.points.size + 1
    and every layers in bands { layers.size == plan.elevations.points.size + 1 }
}

// How much of the cell's height is between the layer's floor and its ceiling.
spec fn height_in(cell: Cell, elevations: Cuts, layer: Int) -> Int {
  points = elevations.points
  bottom = Int(cell.bottom)
  top = bottom + cell.edge
  low = if 0 < layer <= points.size { max(bottom, points[layer - 1]) } else { bottom }
  high = if 0 <= layer < points.size { min(top, points[layer]) } else { top }
  max(high - low, 0)
}

spec fn slab_mass(cell: Cell, height: Int) -> Int {
  cell.edge * cell.edge * height * cell.rock.density
}

// The mass that the cell gives to one entry of the table.
spec fn share(cell: Cell, plan: Plan, band: Int, layer: Int) -> Int {
  if not plan.cutoffs.is_in(cell.rock.grade, band) { return 0 }
  slab_mass(cell, height_in(cell, plan.elevations, layer))
}

spec fn has_gained(now: Amount, earlier: Amount, cell: Cell, height: Int) -> Bool {
  now.mass == earlier.mass + slab_mass(cell, height)
    and now.mineral == earlier.mineral + slab_mass(cell, height) * cell.rock.grade
}

pub spec fn total_mass(layers: [Amount]) -> Int { layers.sum(amount => amount.mass) }
