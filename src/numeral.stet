// Plain decimals with any number of places. Their places are kept as digits, so that they're
// rounded only once, and exactly.

// A larger whole part than a Size can hold is kept as the largest Size. That's still outside every
// column's range, and on the same side of it.
pub type Numeral { is_negative: Bool, pub readonly whole: Size, fraction: [u8] }
  claim every byte in @fraction { '0' <= byte <= '9' }

pub type Places = Int where 0 <= it <= 4
pub type Halves = Int where -1 <= it <= 1

// Accepts a sign, and digits on either or both sides of a point.
pub fn Numeral.read(text: [u8]) -> Numeral? {
  is_negative = text.starts_with("-")
  unsigned = if is_negative or text.starts_with("+") { text[1..] } else { text }
  (before_point, after_point) = unsigned.cut('.')
  fraction = after_point else "".bytes
  if not fraction.all(byte => byte.is_digit()) { return none }

  starts_with_point = before_point.is_empty() and not fraction.is_empty()
  whole = if starts_with_point { 0 } else { try before_point.parse_size_clamped() }
  Numeral { is_negative, whole, fraction }
}

// Returns the number in units of the last of these places, with halves going to the higher number.
pub fn Numeral.rounded(self, places: Places) -> i128 { @rounded_with(0, self, places) }

// Adds this many halves of `other`, and then rounds as `rounded` does.
pub fn Numeral.rounded_with(self, halves: Halves, other: Numeral, places: Places) -> i128 {
  // This works out twice the sum, rounded down. The places that are dropped only give a carry.
  var carry = 0
  for place in reverse places..max(places, max(@fraction.size, other.fraction.size)) {
    carry = (carry + 2 * @digit(place) + halves * other.digit(place)).floor_div(10)
  }

  doubled = 2 * @truncated(places) + halves * other.truncated(places) + carry
  (doubled + 1) >> 1
}

fn Numeral.truncated(self, places: Places) -> i128 {
  var units = i128(@with_sign(@whole))
  for place in 0..places { units = 10 * units + @digit(place) }
  units
}

// The tenths are place 0. A negative number's digits are negative.
fn Numeral.digit(self, place: Size) -> Int {
  if place < @fraction.size { @with_sign(@fraction[place] - '0') } else { 0 }
}

fn Numeral.with_sign(self, magnitude: Size) -> Int {
  if @is_negative { -magnitude } else { magnitude }
}
