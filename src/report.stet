// Lays out a tally for the planner to read. Totals are added up exactly, and rounded only here.
import csv
import unicode
import ./plan { Percent, Plan, metres_text, percent_text }
import ./rock { Amount, max_mass }
import ./tally { is_tally, total_mass }

const micrograms_per_kilogram = 1_000_000_000

// `bands` is a tally, as `bands[band][layer]`. The benches are listed from the top down, in the
// order that they're dug.
pub fn as_table(bands: [List<Amount>], plan: Plan) -> Text {
  proved require is_tally(bands, plan) and plan.has_bench()
  claim never panics
  claim terminates

  above = plan.elevations.interval_count() - 1
  var rows: List<List<Text>> = [["Bench (m)", "Band (%)", "Tonnes", "Grade (%)"]]
  for bench in reverse 1..above {
    rows.append(section(layer_name(plan, bench), add_layers(bands, bench, bench), plan))
  }

  rows.append(section("All benches", add_layers(bands, 1, above - 1), plan))
  rows.append(section(layer_name(plan, above), add_layers(bands, above, above), plan))
  rows.append(section(layer_name(plan, 0), add_layers(bands, 0, 0), plan))
  rows.append(section("Whole model", add_layers(bands, 0, above), plan))
  unicode.format_table(rows, [:left, :left, :right, :right])
}

// Has one row for each layer and band, and no totals, so a spreadsheet's sum counts the rock once.
pub fn as_csv(bands: [List<Amount>], plan: Plan) -> Text {
  proved require is_tally(bands, plan) and plan.has_bench()
  claim never panics
  claim terminates

  var out = csv.Writer.for_programs(',', line_ending: :lf)
  out.write_row(["zone", "floor_m", "top_m", "band_from_pct", "band_to_pct", "tonnes", "grade_pct"])
  for layer in reverse 0..plan.elevations.interval_count() {
    (floor, ceiling) = plan.layer_limits(layer)
    zone = if floor is none { "below" } else if ceiling is none { "above" } else { "bench" }
    for band, layers in bands {
      (low, high) = plan.band_limits(band)
      out.write_row([
        zone,
        floor.map(metres_text) else "",
        ceiling.map(metres_text) else "",
        percent_text(low),
        percent_text(high),
        tonnes_text(layers[layer]),
        grade_text(layers[layer]) else "",
      ])
    }
  }

  out.take_text()
}

// Returns each band's rock in the layers from `first` to `last`.
fn add_layers(bands: [List<Amount>], first: Int, last: Int) -> List<Amount> {
  proved require every layers in bands { 0 <= first <= last < layers.size and can_add(layers) }
  proved require bands.sum(layers => total_mass(layers)) <= max_mass
  claim never panics
  claim result.size == bands.size and can_add(result)

  totals = bands.map(layers => total(layers[first..last + 1]))
  prove every band, layers in bands { totals[band].mass <= total_mass(layers) }
  prove total_mass(totals) == bands.sum(layers => total_mass(layers[first..last + 1]))
  proof sum_le(bands, layers => total_mass(layers[first..last + 1]), layers => total_mass(layers))
  totals
}

fn total(amounts: [Amount]) -> Amount {
  proved require can_add(amounts)
  claim never panics
  claim result.is_up_to(max_mass)
  claim result.mass == amounts.sum(amount => amount.mass)
  claim result.mineral == amounts.sum(amount => amount.mineral)

  var sum = Amount {}
  for at, amount in amounts {
    invariant sum.mass == total_mass(amounts[..at]) and sum.is_up_to(max_mass)

    sum = sum.plus(amount)
  }

  sum
}

// Returns a blank row, a row for each band, and their total if there's more than one.
fn section(name: Str, by_band: [Amount], plan: Plan) -> List<List<Text>> {
  proved require can_add(by_band)
  claim never panics

  var rows: List<List<Text>> = [[]]
  for band, amount in by_band {
    (low, high) = plan.band_limits(band)
    rows.push(row(name, "{percent_text(low)} to {percent_text(high)}", amount))
  }

  if by_band.size > 1 { rows.push(row(name, "all", total(by_band))) }
  rows
}

fn row(name: Str, band: Str, amount: Amount) -> List<Text> {
  proved require amount.is_up_to(max_mass)
  claim never panics

  [name, band, tonnes_text(amount).with_commas(), grade_text(amount) else "-"]
}

fn layer_name(plan: Plan, layer: Int) -> Text {
  match plan.layer_limits(layer) {
    (some(floor), some(ceiling)) => "{metres_text(floor)} to {metres_text(ceiling)}"
    (some(floor), none) => "Above {metres_text(floor)}"
    (none, some(ceiling)) => "Below {metres_text(ceiling)}"
    (none, none) => panic("a plan has at least two elevations")
  }
}

// This is to the nearest kilogram. The largest model has too many of those for a Decimal.
fn tonnes_text(amount: Amount) -> Text {
  proved require amount.is_up_to(max_mass)
  claim never panics

  kilograms = (amount.mass + micrograms_per_kilogram / 2) / micrograms_per_kilogram
  "{kilograms / 1000}.{Int(kilograms % 1000).zero_pad(3)}"
}

fn grade_text(amount: Amount) -> Text? {
  proved require amount.is_up_to(max_mass)
  claim never panics

  Percent.units(Int(try amount.average_grade())).text()
}

spec fn can_add(amounts: [Amount]) -> Bool {
  (every amount in amounts { amount.is_up_to(max_mass) }) and total_mass(amounts) <= max_mass
}
