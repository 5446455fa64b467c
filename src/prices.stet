// A price list, and what it charges.
//
// A list is made of rows, and a break is the quantity at which a row starts.
import ./charges { Charges }
import ./job { Quantity }
import ./margin { Price }

// `price` is charged for each part of an order of `quantity` or more, up to the next break.
pub data Row { quantity: Quantity, price: Price, charges: Charges = Charges {} }

// What an order comes to at this row's price and charges, in cents.
pub fn Row.total_for(self, quantity: Quantity) -> i128 {
  i128(@price) * quantity + @charges.total()
}

// What an order of exactly the row's first quantity comes to.
pub fn Row.total(self) -> i128 { @total_for(@quantity) }

pub type PriceList { pub readonly rows: List<Row> }
  claim @rows.size >= 1
  // A unit price never rises at a higher break.
  claim every later in 0..@rows.size {
    every earlier in 0..later {
      @rows[earlier].quantity < @rows[later].quantity and @rows[earlier].price >= @rows[later].price
    }
  }

pub fn PriceList.new(only: Row) -> PriceList {
  claim result.rows == [only]

  PriceList { rows: [only] }
}

// Adds a row for smaller orders, at the price that they need or the next row's, if that's more.
pub fn PriceList.add_first(
  edit self,
  quantity: Quantity,
  needed: Price,
  charges: Charges = Charges {},
) {
  require quantity < @rows[0].quantity
  claim @rows == [Row { quantity, price: max(needed, old @rows[0].price), charges }] + old @rows

  @rows.insert(0, Row { quantity, price: max(needed, @rows[0].price), charges })
}

// Raises one row's price, as far as the price of the row before it.
pub fn PriceList.raise(edit self, position: Size, price: Price) {
  require position < @rows.size, price >= @rows[position].price
  require position == 0 or price <= @rows[position - 1].price
  claim @rows.size == old @rows.size
  claim every at, row in old @rows {
    @rows[at] == if at == position { Row { ..row, price } } else { row }
  }

  @rows[position].price = price
}

// Returns the position of the row that applies to an order.
pub fn PriceList.position_of(self, quantity: Quantity) -> Size {
  require quantity >= @rows[0].quantity
  claim result < @rows.size and @rows[result].quantity <= quantity
  claim every later in result + 1..@rows.size { quantity < @rows[later].quantity }

  @rows.find_last_where(row => row.quantity <= quantity) else panic("the first row applies")
}

// Returns the last quantity that a row applies to, in a range that ends at `max_quantity`.
pub fn PriceList.last_of(self, position: Size, max_quantity: Quantity) -> Int {
  if @rows.get(position + 1) is some(next) { next.quantity - 1 } else { max_quantity }
}

pub fn PriceList.row_for(self, quantity: Quantity) -> Row {
  require quantity >= @rows[0].quantity

  @rows[@position_of(quantity)]
}

pub fn PriceList.unit_price(self, quantity: Quantity) -> Price {
  require quantity >= @rows[0].quantity

  @row_for(quantity).price
}

pub proof fn more_never_costs_more_each(list: PriceList, smaller: Quantity, larger: Quantity) {
  require list.rows[0].quantity <= smaller <= larger
  claim list.unit_price(larger) <= list.unit_price(smaller)
}

test "a row applies from its own quantity, and is never below a later one" {
  var list = PriceList(Row { quantity: 100, price: 50 })
  list.add_first(10, 40)
  list.add_first(1, 90)
  expect [1, 9, 10, 99, 100, 5000].map(n => list.unit_price(n)) == [90, 90, 50, 50, 50, 50]
}

test "an order pays its own row's charges, once" {
  var list = PriceList(Row { quantity: 100, price: 50, charges: Charges { tooling: 900 } })
  list.add_first(1, 90, Charges { setup: 7, tooling: 30 })
  expect [1, 99, 100].map(n => list.row_for(n).total_for(n)) == [127, 8947, 5900]
}
