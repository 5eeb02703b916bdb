// Lengths and grades as people write them, in metres and percent.

pub type Metres = Decimal(3)   // Its units are millimetres.
pub type Percent = Decimal(4)  // Its units are parts per million.

pub fn metres_text(millimetres: Int) -> Text {
  Metres.units(millimetres).text().without_trailing_zeros()
}

pub fn percent_text(parts_per_million: Int) -> Text {
  Percent.units(parts_per_million).text().without_trailing_zeros()
}
