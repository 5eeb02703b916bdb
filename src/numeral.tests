fn number(text: Str) -> Numeral { Numeral.read(text) else panic("the test gives a number") }

fn faces(centre: Str, size: Str) -> (i128, i128) {
  (
    number(centre).rounded_with(-1, number(size), 3),
    number(centre).rounded_with(1, number(size), 3),
  )
}

test "only a plain decimal is read" {
  text =
    each("", "-", ".", "+.", "1e3", "1.2.3", "--1", "+-1", "1,000", "1 0", "1_0", "NaN", "1.-2")
  expect Numeral.read(text) is none
}

test "a sign, leading zeros and a point at either end are allowed" {
  expect number(each("5", "+5", "5.", "000000000000000000000005.0")).rounded(3) == 5000
  expect number("-.5").rounded(3) == -500
}

test "halves go to the higher number" {
  expect number("2.3455").rounded(3) == 2346
  expect number("2.34549999999999999999999999999999999999999999").rounded(3) == 2345
  expect number("-2.3455").rounded(3) == -2345
  expect number("-2.34550000000000000000000000000000000000000001").rounded(3) == -2346
}

test "a face is rounded once, from all the digits of its centre and its size" {
  expect faces("0.0004", "0.0008") == (0, 1)
  expect faces("0", "0.001") == (0, 1)
  expect faces("0.0001{"6".repeat(60)}7", "0.000{"6".repeat(62)}") == (0, 1)
  expect faces("0.0001{"6".repeat(60)}7", "0.000{"6".repeat(61)}5") == (0, 0)
  expect faces("0", "0.001{"0".repeat(60)}1") == (-1, 1)
}

type Fine = Decimal(6)

test "faces agree with whole-number arithmetic" (centre: i32, size: i32) {
  low = (2 * Int(centre) - size + 1000).floor_div(2000)
  high = (2 * Int(centre) + size + 1000).floor_div(2000)
  expect faces(Fine.units(centre).text().without_trailing_zeros(), Fine.units(size).text())
    == (low, high)
}
