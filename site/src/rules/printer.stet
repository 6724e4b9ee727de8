// The price list and the terms of Marlowe & Finch, an invented printer. Prices are in cents, and
// thicknesses are in tenths of a millimeter.
import json { Json }
import ./calendar { Day, day }

pub const signature_pages = 16
pub const min_signatures = 5
pub const max_signatures = 12
pub const max_pages = max_signatures * signature_pages
pub const max_sections = 30
pub const min_copies = 50
pub const max_copies = 2000

// A run of more copies than this takes another week on the press.
pub const long_run = 600

// The staff need this long to lay out a page once its photographs exist.
pub const layout_days = 2

// This is charged for each signature in the final shipment.
pub const rush_fee = 175_00

pub type SignatureCount = Int where min_signatures <= it <= max_signatures
pub type Copies = Int where min_copies <= it <= max_copies, "Order from 50 to 2,000 copies."

pub const signature_counts: List<SignatureCount> = [5, 6, 7, 8, 9, 10, 11, 12]

// `plates` is paid once for each signature, and `price` for each copy of it.
pub table Ink | label: Str      | plates: Int | price: Int {
  black       | "Black & white" | 220_00      | 45
  color       | "Color"         | 650_00      | 1_40
}

// `price` and `thickness` are those of one copy of one signature.
pub table Paper | label: Str    | price: Int | thickness: Int | drying_weeks: Int {
  matte         | "70 lb matte" | 42         | 8              | 0
  gloss         | "80 lb gloss" | 60         | 9              | 0
  silk          | "100 lb silk" | 85         | 12             | 1
}

// `final_room` is how many signatures the final shipment may hold.
pub table Binding | label: Str | setup: Int | price: Int | weeks: Int | final_room: Int
    | min_spine: Int | max_spine: Int | min_run: Copies {
  stapled   | "Stapled"   | 150_00 | 1_20 | 2 | 4 | 0  | 65  | 50
  softcover | "Softcover" | 350_00 | 4_25 | 3 | 3 | 40 | 120 | 100
  hardcover | "Hardcover" | 600_00 | 9_50 | 5 | 2 | 70 | 150 | 200
}

pub table Delivery | monday: Day       | freight: Int {
  may_17           | day("2027-05-17") | 450_00
  may_24           | day("2027-05-24") | 600_00
  may_31           | day("2027-05-31") | 750_00
  june_7           | day("2027-06-07") | 1200_00
  june_21          | day("2027-06-21") | 1900_00
  august_16        | day("2027-08-16") | 1500_00
}

// No choices make a shipment due before its `earliest` day.
pub table Shipment | label: Str | weeks_early: Int | earliest: Day {
  first            | "First"    | 11               | day("2027-01-11")
  second           | "Second"   | 7                | day("2027-02-08")
  third            | "Third"    | 3                | day("2027-03-08")
  final            | "Final"    | 0                | day("2027-03-29")
}

pub Ink is Json
pub Paper is Json
pub Binding is Json
pub Delivery is Json

// Books that come after school is out are mailed to homes, which is why their freight costs more.
pub fn Delivery.is_after_school(self) -> Bool { @monday > calendar.last_day_of_school }

expect Delivery.all.all(
  week => calendar.to_date(week.monday).monday() == calendar.to_date(week.monday)
)

expect Delivery.all.filter(week => week.is_after_school()) == [:june_21, :august_16]
