// Port Alder, an invented city: its review desks, and what they charge and how long they take.
import json { Json }

pub const max_days = 999
pub const max_dollars = 999_999_999

pub type Days = Int where 0 <= it <= max_days
pub type Dollars = Int where 0 <= it <= max_dollars

// A correction round covers both the architect's redrawing and the desk's second look. The first
// review's fee is charged for each million dollars of construction.
pub table Desk | label: Str | first_days: Days | round_days: Days | fee_rate: Dollars
    | round_fee: Dollars {
  zoning       | "Zoning"       | 28 | 18 | 240 | 1_200
  structural   | "Structural"   | 35 | 21 | 520 | 2_400
  fire         | "Fire"         | 20 | 14 | 300 | 1_500
  building     | "Building"     | 30 | 16 | 640 | 2_000
  mechanical   | "Mechanical"   | 24 | 12 | 380 | 1_400
  public_works | "Public works" | 42 | 15 | 260 | 900
  landmarks    | "Landmarks"    | 35 | 28 | 180 | 1_800
}

pub Desk is Json
