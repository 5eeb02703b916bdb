fn tonnes(count: Int, percent: Int) -> Amount {
  mass = i128(count) * 1_000_000_000_000
  Amount { mass, mineral: mass * percent * 10_000 }
}

// The layers are: below, two benches, and above.
const low_grade: List<Amount> = [tonnes(8, 10), tonnes(1000, 20), tonnes(3000, 40), tonnes(0, 0)]
const high_grade: List<Amount> = [tonnes(0, 0), tonnes(0, 0), tonnes(1000, 80), tonnes(2, 100)]

test "benches come from the top down, and the rock outside them is shown separately" {
  expect as_table([low_grade, high_grade], Plan.parse("-5,0,7.5", "50")) == """
    Bench (m)    Band (%)      Tonnes  Grade (%)

    0 to 7.5     0 to 50    3,000.000    40.0000
    0 to 7.5     50 to 100  1,000.000    80.0000
    0 to 7.5     all        4,000.000    50.0000

    -5 to 0      0 to 50    1,000.000    20.0000
    -5 to 0      50 to 100      0.000          -
    -5 to 0      all        1,000.000    20.0000

    All benches  0 to 50    4,000.000    35.0000
    All benches  50 to 100  1,000.000    80.0000
    All benches  all        5,000.000    44.0000

    Above 7.5    0 to 50        0.000          -
    Above 7.5    50 to 100      2.000   100.0000
    Above 7.5    all            2.000   100.0000

    Below -5     0 to 50        8.000    10.0000
    Below -5     50 to 100      0.000          -
    Below -5     all            8.000    10.0000

    Whole model  0 to 50    4,008.000    34.9501
    Whole model  50 to 100  1,002.000    80.0399
    Whole model  all        5,010.000    43.9681

    """
}

test "a single band has no total beside it" {
  expect not as_table([low_grade], Plan.parse("-5,0,7.5", "0,100")).contains(" all ")
}

test "either format is known as a report by its first bytes" {
  plan = Plan.parse("-5,0,7.5", "0,100")
  text = each(as_table([low_grade], plan), as_csv([low_grade], plan))
  expect starts_like_report(text.bytes[..longest_start])
}

test "tonnes are rounded to the nearest kilogram, with halves going up" {
  expect tonnes_text(Amount { mass: 499_999_999 }) == "0.000"
  expect tonnes_text(Amount { mass: 500_000_000 }) == "0.001"
  expect tonnes_text(Amount { mass: 999_500_000_000 }) == "1.000"
}
