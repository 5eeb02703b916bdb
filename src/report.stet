// Lays out a tally for the planner to read. Totals are added up exactly, and rounded only here.
import csv
import unicode
import ./plan { Plan }
import ./rock { Amount, max_mass }
import ./tally { is_tally, total_mass }
import ./units { Percent, metres_text, percent_text }

const micrograms_per_kilogram = 1_000_000_000

const table_headings: List<Text> = ["Bench (m)", "Band (%)", "Tonnes", "Grade (%)"]

const csv_headings: List<Text> = [
  "zone", "floor_m", "top_m", "band_from_pct", "band_to_pct", "tonnes", "grade_pct",
]

// Every report starts with one of these, which is how --out knows that it may replace one.
const table_start = table_headings[0]
const csv_start = "{csv_headings[..3].join(",")},"

// This many of a file's first bytes are enough for `starts_like_report`.
pub const longest_start = max(table_start.size, csv_start.size)

// A group of the table's rows: the rock in a bench, or in some other run of layers.
data Section { name: Text, by_band: List<Amount> }

pub fn starts_like_report(bytes: [u8]) -> Bool {
  bytes.starts_with(table_start) or bytes.starts_with(csv_start)
}

// `bands` is a tally, as `bands[band][layer]`.
pub fn as_table(bands: [List<Amount>], plan: Plan) -> Text {
  proved require is_tally(bands, plan) and plan.has_bench()
  claim never panics
  claim terminates

  unicode.format_table(table_rows(sections(bands, plan), plan), [:left, :left, :right, :right])
}

// Returns the headings, and then each section's rows.
fn table_rows(all: [Section], plan: Plan) -> List<List<Text>> {
  proved require every section in all {
    section.by_band.size == plan.cutoffs.points.size + 1 and can_add(section.by_band)
  }

  spec height = section_height(plan.cutoffs.points.size + 1)
  claim never panics
  claim result.size == 1 + all.size * height
  claim every i, section in all {
    shows_section(result[1 + i * height..1 + (i + 1) * height], section, plan)
  }

  var rows: List<List<Text>> = [table_headings]
  for done, section in all {
    invariant rows.size == 1 + done * height
    invariant every i in 0..done {
      shows_section(rows[1 + i * height..1 + (i + 1) * height], all[i], plan)
    }

    rows.append(section_rows(section, plan))
  }

  rows
}

// The benches are listed from the top down, in the order that they're dug.
fn sections(bands: [List<Amount>], plan: Plan) -> List<Section> {
  proved require is_tally(bands, plan) and plan.has_bench()
  spec benches = plan.elevations.points.size - 1
  claim never panics
  claim result.size == benches + 4
  claim every section in result {
    section.by_band.size == bands.size and can_add(section.by_band)
  }

  claim every i in 0..benches {
    result[i].name == layer_name(plan, benches - i)
      and adds_up(result[i], bands, benches - i, benches - i)
  }

  claim result[benches].name == "All benches" and adds_up(result[benches], bands, 1, benches)
  claim result[benches + 1].name == layer_name(plan, benches + 1)
    and adds_up(result[benches + 1], bands, benches + 1, benches + 1)
  claim result[benches + 2].name == layer_name(plan, 0)
    and adds_up(result[benches + 2], bands, 0, 0)
  claim result[benches + 3].name == "Whole model"
    and adds_up(result[benches + 3], bands, 0, benches + 1)

  // No rock is left out or shown twice.
  claim result[..benches].sum(section => mass_of(section)) == mass_of(result[benches])
  claim mass_of(result[benches]) + mass_of(result[benches + 1]) + mass_of(result[benches + 2])
    == mass_of(result[benches + 3])
  claim mass_of(result[benches + 3]) == bands.sum(layers => total_mass(layers))

  above = plan.elevations.interval_count() - 1
  var list = List<Section>()
  for bench in reverse 1..above {
    invariant list.size == above - bench
    invariant list.sum(section => mass_of(section)) == mass_in(bands, bench, above)

    list.push(add_layers(layer_name(plan, bench), bands, bench, bench))
  }

  proof runs_join(bands, 0, 1, above)
  proof runs_join(bands, 0, above, above + 1)
  list.push(add_layers("All benches", bands, 1, above - 1))
  list.push(add_layers(layer_name(plan, above), bands, above, above))
  list.push(add_layers(layer_name(plan, 0), bands, 0, 0))
  list.push(add_layers("Whole model", bands, 0, above))
  list
}

// Has one row for each layer and band, and no totals, so a spreadsheet's sum counts the rock once.
pub fn as_csv(bands: [List<Amount>], plan: Plan) -> Text {
  proved require is_tally(bands, plan) and plan.has_bench()
  claim never panics
  claim terminates

  // After the headings, each of the tally's entries is written once, from the top layer down.
  claim csv.Writer.write_row.calls.size == 1 + plan.elevations.interval_count() * bands.size
  claim before csv.Writer.write_row(_, cells) {
    csv.Writer.write_row.calls.size == 0 or any layer in 0..=plan.elevations.points.size {
      any band in 0..bands.size {
        csv.Writer.write_row.calls.size
            == 1 + (plan.elevations.points.size - layer) * bands.size + band
          and cells == csv_row(plan, layer, band, bands[band][layer])
      }
    }
  }

  var out = csv.Writer.for_programs(',', line_ending: :lf)
  out.write_row(csv_headings)
  for layer in reverse 0..plan.elevations.interval_count() {
    invariant csv.Writer.write_row.calls.size
      == 1 + (plan.elevations.interval_count() - layer) * bands.size

    for band, layers in bands {
      invariant csv.Writer.write_row.calls.size
        == 1 + (plan.elevations.points.size - layer) * bands.size + band

      out.write_row(csv_row(plan, layer, band, layers[layer]))
    }
  }

  out.take_text()
}

fn csv_row(plan: Plan, layer: Size, band: Size, amount: Amount) -> List<Text> {
  proved require amount.is_up_to(max_mass)
  claim never panics
  claim terminates
  claim result.size == 7
    and result[5] == rounded_tonnes(amount.mass)
    and result[6] == rounded_percent(amount.mineral, amount.mass)

  (floor, ceiling) = plan.layer_limits(layer)
  (low, high) = plan.band_limits(band)
  [
    if floor is none { "below" } else if ceiling is none { "above" } else { "bench" },
    floor.map(metres_text) else "",
    ceiling.map(metres_text) else "",
    percent_text(low),
    percent_text(high),
    tonnes_text(amount),
    grade_text(amount) else "",
  ]
}

// Returns each band's rock in the layers from `first` to `last`.
fn add_layers(name: Str, bands: [List<Amount>], first: Int, last: Int) -> Section {
  proved require every layers in bands { 0 <= first <= last < layers.size and can_add(layers) }
  proved require bands.sum(layers => total_mass(layers)) <= max_mass
  claim never panics
  claim result.name == name and adds_up(result, bands, first, last) and can_add(result.by_band)
  claim mass_of(result) == mass_in(bands, first, last + 1)

  totals = bands.map(layers => total(layers[first..last + 1]))
  prove every band, layers in bands { totals[band].mass <= total_mass(layers) }
  prove total_mass(totals) == bands.sum(layers => total_mass(layers[first..last + 1]))
  proof sum_le(bands, layers => total_mass(layers[first..last + 1]), layers => total_mass(layers))
  Section { name, by_band: totals }
}

fn total(amounts: [Amount]) -> Amount {
  proved require can_add(amounts)
  claim never panics
  claim result.is_up_to(max_mass)
  claim result.mass == amounts.sum(amount => amount.mass)
  claim result.mineral == amounts.sum(amount => amount.mineral)

  var sum = Amount {}
  for at, amount in amounts {
    invariant sum.mass == total_mass(amounts[..at]) and sum.is_up_to(max_mass)

    sum = sum.plus(amount)
  }

  sum
}

// Returns a blank row, a row for each band, and their total if there's more than one.
fn section_rows(section: Section, plan: Plan) -> List<List<Text>> {
  proved require can_add(section.by_band)
  claim never panics
  claim shows_section(result, section, plan)

  var rows: List<List<Text>> = [[]]
  for band, amount in section.by_band {
    rows.push(row(section.name, band_name(plan, band), amount))
  }

  if section.by_band.size > 1 { rows.push(row(section.name, "all", total(section.by_band))) }
  rows
}

fn row(name: Str, band: Str, amount: Amount) -> List<Text> {
  proved require amount.is_up_to(max_mass)
  claim never panics
  claim shows(result, name, band, amount.mass, amount.mineral)

  (tonnes, grade) = figures(amount)
  [name, band, tonnes, grade]
}

// Returns the tonnes and the grade as a person reads them, in the table or an import's summary.
pub fn figures(amount: Amount) -> (Text, Text) {
  proved require amount.is_up_to(max_mass)

  (tonnes_text(amount).with_commas(), grade_text(amount) else "-")
}

fn layer_name(plan: Plan, layer: Int) -> Text {
  require plan.elevations.points.size >= 2 and 0 <= layer <= plan.elevations.points.size
  claim never panics

  match plan.layer_limits(layer) {
    (some(floor), some(ceiling)) => "{metres_text(floor)} to {metres_text(ceiling)}"
    (some(floor), none) => "Above {metres_text(floor)}"
    (none, some(ceiling)) => "Below {metres_text(ceiling)}"
    (none, none) => panic("a plan has at least two elevations")
  }
}

fn band_name(plan: Plan, band: Size) -> Text {
  claim never panics
  claim terminates

  (low, high) = plan.band_limits(band)
  "{percent_text(low)} to {percent_text(high)}"
}

// This is to the nearest kilogram. The largest model has too many of those for a Decimal.
fn tonnes_text(amount: Amount) -> Text {
  proved require amount.is_up_to(max_mass)
  claim never panics
  claim result == rounded_tonnes(amount.mass)

  kilograms = (amount.mass + micrograms_per_kilogram / 2) / micrograms_per_kilogram
  "{kilograms / 1000}.{Int(kilograms % 1000).zero_pad(3)}"
}

fn grade_text(amount: Amount) -> Text? {
  proved require amount.is_up_to(max_mass)
  claim never panics
  claim (result is none) == (amount.mass == 0)
  claim if result is some(text) { text == rounded_percent(amount.mineral, amount.mass) }

  Percent.units(Int(try amount.average_grade())).text()
}

// The rest is for the claims.

// For each band, the section has just the tally's rock in the layers from `first` to `last`.
spec fn adds_up(section: Section, bands: [List<Amount>], first: Int, last: Int) -> Bool {
  section.by_band.size == bands.size and every band, layers in bands {
    0 <= first <= last < layers.size
      and section.by_band[band].mass == layers[first..last + 1].sum(amount => amount.mass)
      and section.by_band[band].mineral == layers[first..last + 1].sum(amount => amount.mineral)
  }
}

// To three places, with halves going up.
spec fn rounded_tonnes(micrograms: Int) -> [u8] {
  fixed_point_text((2 * micrograms + 1_000_000_000) / 2_000_000_000, 3)
}

// To four places, with halves going up. It's empty for no rock.
spec fn rounded_percent(mineral: Int, mass: Int) -> [u8] {
  if mass == 0 { [] } else { fixed_point_text((2 * mineral + mass) / (2 * mass), 4) }
}

// A row of the table has these names and figures.
spec fn shows(cells: [Text], name: Str, band: Str, mass: Int, mineral: Int) -> Bool {
  cells.size == 4
    and cells[0] == name
    and cells[1] == band
    and (any tonnes: Text {
      tonnes == rounded_tonnes(mass) and cells[2] == tonnes.with_commas()
    })
    and cells[3] == if mass == 0 { "-".bytes } else { rounded_percent(mineral, mass) }
}

spec fn section_height(band_count: Int) -> Int {
  if band_count > 1 { band_count + 2 } else { band_count + 1 }
}

spec fn shows_section(rows: [List<Text>], section: Section, plan: Plan) -> Bool {
  amounts = section.by_band
  mineral = amounts.sum(amount => amount.mineral)
  rows.size == section_height(amounts.size)
    and rows[0].is_empty()
    and (every band, amount in amounts {
      shows(rows[1 + band], section.name, band_name(plan, band), amount.mass, amount.mineral)
    })
    and (amounts.size <= 1
      or shows(rows[rows.size - 1], section.name, "all", mass_of(section), mineral))
}

spec fn mass_of(section: Section) -> Int { total_mass(section.by_band) }

// The mass of all the bands in the layers `from..to`.
spec fn mass_in(bands: [List<Amount>], from: Int, to: Int) -> Int {
  bands.sum(layers => if 0 <= from <= to <= layers.size { total_mass(layers[from..to]) } else { 0 })
}

proof fn runs_join(bands: [List<Amount>], from: Int, middle: Int, to: Int) {
  require every layers in bands { 0 <= from <= middle <= to <= layers.size }
  claim mass_in(bands, from, middle) + mass_in(bands, middle, to) == mass_in(bands, from, to)
}

spec fn can_add(amounts: [Amount]) -> Bool {
  (every amount in amounts { amount.is_up_to(max_mass) }) and total_mass(amounts) <= max_mass
}
