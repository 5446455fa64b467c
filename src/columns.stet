// The amounts that a row of the price list shows, in `list`, `quote` and `costs`.
import ./prices { Row }

pub table Column | title: Str   | csv_title: Str {
  unit_price     | "Unit price" | "unit_price"
  setup          | "Setup"      | "setup_charge"
  tooling        | "Tooling"    | "tooling_charge"
}

pub fn shown(shows_charges: Bool) -> List<Column> {
  if shows_charges { [:unit_price, :setup, :tooling] } else { [:unit_price] }
}

pub fn Column.cents(self, row: Row) -> Int {
  match self {
    :unit_price => row.price
    :setup => row.charges.setup
    :tooling => row.charges.tooling
  }
}
