// Lays results out for people to read.
import unicode
import ./advice { RoundUp, bill }
import ./columns
import ./cost
import ./job { Job, Quantity }
import ./margin { earns_margin, percent_earned }
import ./prices { PriceList, Row }
import ./pricing { Pricing }
import ./rules { is_safe }
import ./zones { Zone, are_right, is_used }

// A total can be too large for a Decimal, so this takes cents.
fn money(cents: i128) -> Text {
  require cents >= 0

  "{cents / 100}.{Int(cents % 100).zero_pad(2)}".with_commas()
}

expect money(5) == "0.05" and money(123_456_789) == "1,234,567.89"

fn span(first: Int, last: Int) -> Text {
  if first == last { first.with_commas() } else { "{first.with_commas()} to {last.with_commas()}" }
}

fn round_up_cell(round_up: RoundUp) -> Text {
  RoundUp { first, to } = round_up
  "from {first.with_commas()}, order {to.quantity.with_commas()} for {money(to.total())}"
}

// Says that a line has a row's quantities, price and any charges, and the right advice or rightly
// none.
spec fn shows_row(cells: [Text], job: Job, list: PriceList, position: Size) -> Bool {
  require position < list.rows.size

  row = list.rows[position]
  end = if position + 1 < list.rows.size {
    list.rows[position + 1].quantity
  } else {
    job.max_quantity + 1
  }

  ends_with_advice(cells, if job.separate_charges { 4 } else { 2 }, list, position)
    and cells[0] == span(row.quantity, end - 1)
    and shows_amounts(cells, row, job.separate_charges)
}

// Says that a line has `count` cells, and then the right advice or rightly none.
spec fn ends_with_advice(cells: [Text], count: Size, list: PriceList, position: Size) -> Bool {
  require position < list.rows.size

  has_advice = any round_up: RoundUp {
    cells.size == count + 1
      and cells[count] == round_up_cell(round_up)
      and advice.is_right(list, position, round_up)
  }

  has_advice or (cells.size == count and advice.is_right(list, position, none))
}

// Says that the price follows a line's first cell, and then the charges if they're shown.
spec fn shows_amounts(cells: [Text], row: Row, shows_charges: Bool) -> Bool {
  cells.get(1) == money(row.price)
    and if shows_charges {
      cells.get(2) == money(row.charges.setup) and cells.get(3) == money(row.charges.tooling)
    } else {
      true
    }
}

fn amount_titles(shows_charges: Bool) -> List<Text> {
  columns.shown(shows_charges).map(column => Text(column.title))
}

fn amount_cells(row: Row, shows_charges: Bool) -> List<Text> {
  columns.shown(shows_charges).map(column => money(column.cents(row)))
}

fn list_line(job: Job, list: PriceList, position: Size) -> List<Text> {
  require position < list.rows.size
  claim shows_row(result, job, list, position)

  row = list.rows[position]
  var cells: List<Text> = [span(row.quantity, list.last_of(position, job.max_quantity))]
  cells.append(amount_cells(row, job.separate_charges))
  if advice.for_row(list, position) is some(round_up) { cells.push(round_up_cell(round_up)) }
  cells
}

fn list_lines(job: Job, list: PriceList) -> List<List<Text>> {
  proved require is_safe(job, list)
  claim result.size == list.rows.size
  claim every position, cells in result { shows_row(cells, job, list, position) }

  List.filled_by(list.rows.size, position => list_line(job, list, position))
}

fn price_table(job: Job, list: PriceList) -> Text {
  proved require is_safe(job, list)

  amounts = amount_titles(job.separate_charges)
  header: List<List<Text>> = [["Quantity"] + amounts + ["Round up"]]
  alignments = [unicode.Align.left] + List.filled(amounts.size, unicode.Align.right)
  unicode.format_table(header + list_lines(job, list), alignments)
}

// Returns the names of the processes that a zone's orders are costed by, in the job's order.
fn process_names(job: Job, zone: Zone) -> List<Text> {
  proved require zone.is_right(job)
  claim every name: Text {
    result.has(name) == any at, process in job.processes {
      process.name == name and is_used(job, at, zone.first, zone.last)
    }
  }

  var names = List<Text>()
  for at, process in job.processes {
    if zone.processes.has(at) { names.push(process.name) }
  }

  names
}

fn process_table(job: Job, zones: [Zone]) -> Text {
  proved require are_right(zones, job, job.min_quantity, job.max_quantity)

  var lines: List<List<Text>> = [["Quantity", "Cheapest process"]]
  for zone in zones {
    lines.push([span(zone.first, zone.last), process_names(job, zone).join(" or ")])
  }

  unicode.format_table(lines, [])
}

pub fn price_list(job: Job, pricing: Pricing) -> Text {
  proved require is_safe(job, pricing.prices)
  proved require are_right(pricing.zones, job, job.min_quantity, job.max_quantity)

  margin = job.min_margin_percent.text().without_trailing_zeros()
  "{job.part}: prices for a margin of at least {margin}%\n\n"
    + "{price_table(job, pricing.prices)}\n{process_table(job, pricing.zones)}"
}

// Says that a line has a row's first quantity, its price and any charges, the bill for that
// quantity, its last quantity, and the right advice or rightly none.
spec fn quotes_row(
  cells: [Text],
  list: PriceList,
  position: Size,
  max_quantity: Quantity,
  shows_charges: Bool,
) -> Bool {
  require position < list.rows.size

  row = list.rows[position]
  last = if position + 1 < list.rows.size {
    list.rows[position + 1].quantity - 1
  } else {
    max_quantity
  }

  count = if shows_charges { 6 } else { 4 }
  ends_with_advice(cells, count, list, position)
    and cells[0] == row.quantity.with_commas()
    and shows_amounts(cells, row, shows_charges)
    and row.total() == bill(list, row.quantity)
    and cells[count - 2] == money(row.total())
    and cells[count - 1] == last.with_commas()
}

fn quotation_line(
  list: PriceList,
  position: Size,
  max_quantity: Quantity,
  shows_charges: Bool,
) -> List<Text> {
  require position < list.rows.size
  claim quotes_row(result, list, position, max_quantity, shows_charges)

  row = list.rows[position]
  var cells: List<Text> = [row.quantity.with_commas()]
  cells.append(amount_cells(row, shows_charges))
  cells.push(money(row.total()))
  cells.push(list.last_of(position, max_quantity).with_commas())
  if advice.for_row(list, position) is some(round_up) { cells.push(round_up_cell(round_up)) }
  cells
}

fn quotation_lines(
  list: PriceList,
  max_quantity: Quantity,
  shows_charges: Bool,
) -> List<List<Text>> {
  claim result.size == list.rows.size
  claim every position, cells in result {
    quotes_row(cells, list, position, max_quantity, shows_charges)
  }

  List.filled_by(
    list.rows.size,
    position => quotation_line(list, position, max_quantity, shows_charges),
  )
}

// This goes to the customer, so it isn't given the job, which has the costs and the margin.
fn quotation_table(list: PriceList, max_quantity: Quantity, shows_charges: Bool) -> Text {
  numbers = ["Quantity"] + amount_titles(shows_charges) + ["Total", "Holds up to"]
  header: List<List<Text>> = [numbers + ["Round up"]]
  lines = quotation_lines(list, max_quantity, shows_charges)
  unicode.format_table(header + lines, List.filled(numbers.size, unicode.Align.right))
}

// Returns the copy of the price list that's sent to the customer.
pub fn quotation(job: Job, list: PriceList) -> Text {
  proved require is_safe(job, list)
  claim before quotation_lines(shown, last, shows_charges) {
    shown == list and last == job.max_quantity and shows_charges == job.separate_charges
  }

  "{job.part}: quotation\n\n{quotation_table(list, job.max_quantity, job.separate_charges)}"
}

// A quotation depends on nothing else in a job, so it can't show a cost, a margin or a process.
pub proof fn quotation_shows_only_prices(one: Job, other: Job, list: PriceList) {
  require is_safe(one, list), is_safe(other, list)
  require one.part == other.part, one.max_quantity == other.max_quantity
  require one.separate_charges == other.separate_charges
  claim quotation(one, list) == quotation(other, list)
}

fn cost_table(job: Job, quantity: Quantity, cheapest: Size) -> Text {
  proved require cheapest == cost.cheapest(job.processes, quantity).process

  var lines: List<List<Text>> = [
    ["Process", "Starts", "Sheets", "Tools", "Machine", "Material", "Tooling", "Cost"],
  ]
  for at, process in job.processes {
    costing = cost.costing(process, quantity)
    var cells: List<Text> = [process.name]
    for count in [costing.starts, costing.sheets, costing.tools] { cells.push(count.with_commas()) }
    for cents in [costing.machine, costing.material, costing.tooling, costing.total] {
      cells.push(money(cents))
    }

    if at == cheapest { cells.push("cheapest") }
    lines.push(cells)
  }

  unicode.format_table(lines, [:left, :right, :right, :right, :right, :right, :right, :right])
}

fn price_line(job: Job, quantity: Quantity, row: Row) -> Text {
  proved require earns_margin(job, quantity, row.charges.total(), row.price)

  var text = "Price: {money(row.price)} each, "
  if job.separate_charges {
    text.add("plus {money(row.charges.setup)} setup and {money(row.charges.tooling)} tooling, ")
  }

  total = row.total_for(quantity)
  percent = percent_earned(total, cost.cheapest(job.processes, quantity).cost)
  "{text}{money(total)} in all, for a margin of {percent}%\n"
}

fn round_up_line(list: PriceList, quantity: Quantity, to: Row) -> Text {
  require quantity >= list.rows[0].quantity
  proved require to.quantity > quantity, to.total() == bill(list, to.quantity)
  proved require bill(list, to.quantity) < bill(list, quantity)
  proved require every larger: Quantity {
    if larger >= quantity { bill(list, larger) >= bill(list, to.quantity) }
  }

  saved = list.row_for(quantity).total_for(quantity) - to.total()
  "Round up: {to.quantity.with_commas()} come to {money(to.total())}, "
    + "which is {money(saved)} less\n"
}

// Shows how each process's cost for one order is made up, and what the order sells for.
pub fn order(job: Job, list: PriceList, quantity: Quantity) -> Text {
  require job.min_quantity <= quantity <= job.max_quantity
  proved require is_safe(job, list)

  // The lines are about this order, and the advice is left out only if no larger order costs less.
  claim before price_line(_, priced, row) { priced == quantity and row == list.row_for(quantity) }

  claim before round_up_line(_, advised, _) { advised == quantity }
  claim round_up_line called or every larger: Quantity {
    if larger >= quantity { bill(list, larger) >= bill(list, quantity) }
  }

  var text = "{job.part}: an order of {quantity.with_commas()}\n\n"
  text.add(cost_table(job, quantity, cost.cheapest(job.processes, quantity).process))
  text.add("\n{price_line(job, quantity, list.row_for(quantity))}")
  if advice.for_order(list, quantity) is some(to) { text.add(round_up_line(list, quantity, to)) }

  text
}
