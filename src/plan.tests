fn refusal(benches: Str, bands: Str) -> Text {
  _ = Plan.parse(benches, bands) catch e { return e.message }
  "accepted"
}

test "numbers are read exactly, in any order" {
  plan = Plan.parse("110.001, -2.5,0", "80,0.0001")
  expect plan.elevations.points == [-2500, 0, 110_001]
  expect plan.cutoffs.points == [1, 800_000]
}

test "0 and 100% may be named or left out" {
  expect Plan.parse("0,1", "0,50,100").cutoffs.points == [500_000]
}

test "the outer layers are open, and the outer bands end at 0 and 100%" {
  plan = Plan.parse("0,1", "50")
  expect plan.layer_limits(0) == (none, 0) and plan.layer_limits(2) == (1000, none)
  expect plan.band_limits(0) == (0, 500_000) and plan.band_limits(1) == (500_000, 1_000_000)
}

test "a number that can't be taken as written is refused" {
  word = each("", "ten", "1.00001", "99999999999999999999")
  expect refusal("0,{word}", "50")
    == "--benches: \"{word}\" isn't an elevation in metres, with up to 3 decimal places"
  expect refusal("0,1", word).starts_with("--bands: \"{word}\" isn't a percentage")
  expect refusal("0,1", each("-1", "100.0001")).contains("isn't a percentage")
}

test "a bench or band with no thickness is refused" {
  expect refusal("10", "50").contains("at least two elevations")
  expect refusal("10,20,10.0", "50") == "--benches has 10 twice"
  expect refusal("10,20", "7.5,7.50") == "--bands has 7.5 twice"
}

test "any elevations and cut-offs read back from the way that they're printed" (
  elevations: Set<Int>,
  cutoffs: Set<rock.Grade>,
) {
  benches = elevations.map(metres_text).join(",")
  bands = cutoffs.map(cutoff => "{percent_text(cutoff)},").join("") + "100"
  if elevations.size < 2 {
    expect Plan.parse(benches, bands) fails BadOption { .. }
    return
  }

  plan = Plan.parse(benches, bands)
  expect plan.elevations.points == elevations.keys().sorted()
  expect plan.cutoffs.points
    == cutoffs.map(cutoff => Int(cutoff)).filter(cutoff => 0 < cutoff < 1_000_000).sorted()
}

test "cut-offs next to 0 and 100% are kept" {
  expect Plan.parse("0,1", "99.9999,0.0001").cutoffs.points == [1, 999_999]
}
