// Plain decimals with any number of places. Their places are kept as digits, so that they're
// rounded only once, and exactly.

// A larger whole part than a Size can hold is kept as the largest Size. That's still outside every
// column's range, and on the same side of it.
pub type Numeral { is_negative: Bool, pub readonly whole: Size, fraction: [u8] }
  claim every byte in @fraction { '0' <= byte <= '9' }

pub type Places = Int where 0 <= it <= 4
pub type Halves = Int where -1 <= it <= 1

// Accepts a sign, and digits on either or both sides of a point.
pub fn Numeral.read(text: [u8]) -> Numeral? {
  is_negative = text.starts_with("-")
  unsigned = if is_negative or text.starts_with("+") { text[1..] } else { text }
  (before_point, after_point) = unsigned.cut('.')
  fraction = after_point else "".bytes
  if not fraction.all(byte => byte.is_digit()) { return none }

  starts_with_point = before_point.is_empty() and not fraction.is_empty()
  whole = if starts_with_point { 0 } else { try before_point.parse_size_clamped() }
  Numeral { is_negative, whole, fraction }
}

// Returns the number in units of the last of these places, with halves going to the higher number.
pub fn Numeral.rounded(self, places: Places) -> i128 { @rounded_with(0, self, places) }

// Adds this many halves of `other`, and then rounds as `rounded` does.
pub fn Numeral.rounded_with(self, halves: Halves, other: Numeral, places: Places) -> i128 {
  spec all_places = max(places, max(@fraction.size, other.fraction.size))
  spec unit = 10.power(all_places - places)
  spec doubled_sum = 2 * @units(all_places) + halves * other.units(all_places)
  claim (2 * result - 1) * unit <= doubled_sum < (2 * result + 1) * unit

  // This shows that a face in millimetres is in range.
  claim if places == 3 { result.abs() <= 1000 * @whole + 500 * other.whole + 2000 }

  // This works out twice the sum, rounded down. The places that are dropped only give a carry.
  var carry = 0
  for place in reverse places..max(places, max(@fraction.size, other.fraction.size)) {
    invariant -3 <= carry <= 3
    invariant is_floor(
      2 * @units(place) + halves * other.units(place) + carry,
      doubled_sum,
      10.power(all_places - place),
    )

    column = carry + 2 * @digit(place) + halves * other.digit(place)
    spec kept = 2 * @units(place) + halves * other.units(place)

    // One more place is ten times the places that are kept, plus this column.
    prove 2 * @units(place + 1) + halves * other.units(place + 1) + carry == 10 * kept + column by {
      prove @units(place + 1) == 10 * @units(place) + @digit(place)
      prove other.units(place + 1) == 10 * other.units(place) + other.digit(place)
      cases halves
    }

    carry = column.floor_div(10)
    prove 10.power(all_places - place) == 10 * 10.power(all_places - (place + 1))
    proof drops_a_place(
      10 * kept + column,
      kept + carry,
      doubled_sum,
      10.power(all_places - (place + 1)),
    )
  }

  doubled = 2 * @truncated(places) + halves * other.truncated(places) + carry
  prove doubled.abs() <= 2 * @units(places).abs() + other.units(places).abs() + 3 by {
    cases halves
  }

  proof halves_go_up(doubled, (doubled + 1) >> 1, doubled_sum, unit)
  (doubled + 1) >> 1
}

fn Numeral.truncated(self, places: Places) -> i128 {
  claim result == @units(places)
  claim result.abs() < (@whole + 1) * 10.power(places)

  var units = i128(@with_sign(@whole))
  for place in 0..places {
    invariant units == @units(place) and units.abs() < (@whole + 1) * 10.power(place)

    units = 10 * units + @digit(place)
  }

  units
}

// The tenths are place 0. A negative number's digits are negative.
fn Numeral.digit(self, place: Size) -> Int {
  if place < @fraction.size { @with_sign(@fraction[place] - '0') } else { 0 }
}

fn Numeral.with_sign(self, magnitude: Size) -> Int {
  if @is_negative { -magnitude } else { magnitude }
}

// The rest is for the claims.

// The whole number that the sign, the whole part and this many places spell.
spec fn Numeral.units(self, places: Int) -> Int {
  decreases max(places, 0)

  sign = if @is_negative { -1 } else { 1 }
  if places <= 0 { return sign * @whole }
  10 * @units(places - 1)
    + if places <= @fraction.size { sign * (Int(@fraction[places - 1]) - 48) } else { 0 }
}

spec fn is_floor(quotient: Int, value: Int, unit: Int) -> Bool {
  quotient * unit <= value < (quotient + 1) * unit
}

proof fn drops_a_place(fine: Int, coarse: Int, value: Int, unit: Int) {
  require is_floor(fine, value, unit) and 10 * coarse <= fine < 10 * coarse + 10
  claim is_floor(coarse, value, 10 * unit)
}

proof fn halves_go_up(doubled: Int, nearest: Int, value: Int, unit: Int) {
  require is_floor(doubled, value, unit) and 2 * nearest - 1 <= doubled <= 2 * nearest
  claim (2 * nearest - 1) * unit <= value < (2 * nearest + 1) * unit
}
