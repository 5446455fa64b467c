import ./job_text { bracket_json, with_agreed, with_field, with_fields, without_field }

pub fn outcome(text: [u8]) -> Text {
  _ = parse(text) catch e { return "{e}" }
  "accepted"
}

// Returns the message for the example job with one field set.
pub fn refusal(path: Str, value: Str) -> Text { outcome(with_field(bracket_json, path, value)) }

test "the example is read exactly" {
  job = parse(bracket_json)
  expect job.part == "Mounting bracket" and job.max_quantity == 50_000
  expect job.processes[0].tool is none
  expect job.processes[1].scrap_percent.units == 350
  expect job.processes[2].tool == Tool { cost: 5200, life: 250_000 }
}

test "the range starts at 1 and the list has up to 6 rows, unless the job says otherwise" {
  job = parse(without_field(without_field(bracket_json, "min_quantity"), "max_breaks"))
  expect job.min_quantity == 1 and job.max_breaks == 6
}

test "a number that makes no sense is refused by name" {
  expect refusal("processes[1].scrap_percent", "95")
    == `"processes[1].scrap_percent": must be 0 to 90`
  expect refusal("processes[1].scrap_percent", "3.555").contains("at most 2 digits after the point")
  expect refusal("min_margin_percent", "100")
    == `"min_margin_percent": must be at least 0 and less than 100`
  expect refusal("processes[0].sheet.parts", "0").contains("processes[0].sheet.parts")
  expect refusal("processes[1].tool.life", "0").contains("processes[1].tool.life")
  expect refusal("processes[0].hourly_rate", "-1").contains("processes[0].hourly_rate")
  expect refusal("max_quantity", "100000001").contains("max_quantity")
  expect refusal("max_breaks", "0").contains("max_breaks")
}

test "a misspelled field isn't costed as free" {
  untooled = without_field(bracket_json, "processes[1].tool")
  misspelled = with_field(untooled, "processes[1].tol", `{"cost": 140.00, "life": 6000}`)
  expect outcome(misspelled).contains("tol isn't allowed here")
}

test "the range runs upward" {
  expect refusal("min_quantity", "50000") == "accepted"
  expect refusal("min_quantity", "50001") == "min_quantity is above max_quantity"
}

// Returns the message for the example from 10 up, with this text for the customer's quantities.
pub fn named_refusal(value: Str) -> Text {
  outcome(with_fields(bracket_json, [("min_quantity", "10"), ("break_quantities", value)]))
}

fn rising(count: Size) -> Text { "{List.filled_by(count, at => 10 + at)}" }

test "a customer may name 1 to 100 quantities, up to each end of the range" {
  expect named_refusal(each("[10]", "[50000]", "[10, 11, 50000]")) == "accepted"
  expect named_refusal(rising(100)) == "accepted"
  expect named_refusal(rising(each(0, 101))) == `"break_quantities": must list 1 to 100 quantities`
}

test "any other break_quantities are refused by name" {
  expect named_refusal(each("[20, 20]", "[20, 40, 30]"))
    == `"break_quantities": must be strictly rising`
  expect named_refusal(each("[9, 20]", "[20, 50001]"))
    == "break_quantities must all be from min_quantity to max_quantity"

  odd = each("[0]", "[-20]", "[100000001]", "[20.5]", `["20"]`, "[null]", "[[20]]", "20", "null")
  expect named_refusal(odd).contains("break_quantities")
}

// The example from 9 up, with breaks at 10 to 109.
fn hundred_breaks() -> Text {
  with_fields(bracket_json, [("min_quantity", "9"), ("break_quantities", rising(100)[..])])
}

// Returns the message for that job, with one price agreed at each of these quantities.
fn agreed_refusal(quantities: [Int], price: Str = "2.95") -> Text {
  outcome(with_agreed(hundred_breaks(), quantities.map(quantity => (quantity, price))))
}

test "1 to 101 prices may be agreed, each from 0.01 to 10 million" {
  expect agreed_refusal([each(9, 10, 109)], each("0.01", "8", "10000000")) == "accepted"
  expect agreed_refusal([10], each(`"2.95"`, "2.950")) == "accepted"
  expect agreed_refusal(List.filled_by(101, at => 9 + at)) == "accepted"
  expect agreed_refusal(List.filled_by(each(0, 102), at => 9 + at))
    == `"agreed_prices": must list 1 to 101 entries`
  expect agreed_refusal([10], each("0", "-1", "10000000.01"))
    == `"agreed_prices[0].unit_price": must be 0.01 to 10000000`
}

test "agreed prices go with the customer's quantities, in rising order" {
  expect outcome(with_agreed(bracket_json, [(1, "2.95")]))
    == "agreed_prices needs break_quantities, so add those or remove agreed_prices"
  expect agreed_refusal([each(1, 8), 10])
    == "each quantity in agreed_prices must be min_quantity or one of break_quantities"
  expect agreed_refusal([10, each(110, 50_000, 50_001)])
    == "each quantity in agreed_prices must be min_quantity or one of break_quantities"
  expect agreed_refusal([10, 30, each(20, 30)])
    == `"agreed_prices": must have strictly rising quantities`
}

test "any other agreed_prices are refused by name" {
  odd = each(
    "null",
    "2.95",
    "[null]",
    "[[10, 2.95]]",
    `{"quantity": 10, "unit_price": 2.95}`,
    `[{"quantity": 10}]`,
    `[{"unit_price": 2.95}]`,
    `[{"quantity": 10.5, "unit_price": 2.95}]`,
    `[{"quantity": 10, "unit_price": 2.95, "note": "a"}]`,
    `[{"quantity": 10, "unit_price": 2.95, "unit_price": 3}]`,
  )
  expect outcome(with_field(hundred_breaks(), "agreed_prices", odd)).contains("agreed_prices")
  expect agreed_refusal([10], each("2.955", `"cheap"`, "null", "1e30"))
    .contains("agreed_prices[0].unit_price")
}

test "charges aren't separate unless the job says true" {
  expect not parse(bracket_json).separate_charges
  expect refusal("separate_charges", each("1", `"true"`, "null")).contains("separate_charges")
}

test "there are processes, and their names tell them apart" {
  expect refusal("processes[0].name", `"Turret punch"`) == "two processes have the same name"
  expect refusal("processes[0].name", each(`" "`, `"a\nb"`, `"\u001b[2J"`))
    .contains("must be one line of text")

  empty = `{"part": "a", "max_quantity": 1, "min_margin_percent": 0, "processes": []}`
  expect parse(empty) fails json.Error { .. }
}

test "a name isn't made different by a space at its end, its case or how an accent was typed" {
  expect refusal("processes[1].name", each(`"Laser "`, `" Laser"`, `"Laser\u00a0"`, `"laser"`))
    == "two processes have the same name"

  accented = with_fields(bracket_json, [
    ("processes[0].name", `"Fr\u00e4se"`),
    ("processes[1].name", `"Fra\u0308se"`),
  ])
  expect parse(accented) fails json.Error { .. }
  expect refusal("processes[1].name", each(`"Laser 2"`, `"Läser"`)) == "accepted"
}

test "only the cheapest process has to stay under the largest cost" {
  largest = with_field(bracket_json, "max_quantity", "100000000")
  expect parse(with_field(largest, "processes[0].hourly_rate", "100000")).max_quantity
    == 100_000_000

  dear = with_fields(largest, [
    ("processes[0].sheet.cost", "9000"),
    ("processes[1].sheet.cost", "9000"),
    ("processes[2].sheet.cost", "9000"),
  ])
  expect outcome(dear) == "an order of max_quantity would cost over 9 billion"
}

test "a damaged file is read or refused, and never crashes" (position: u16, new_byte: u8?) {
  var text = copy bracket_json.bytes
  at = Int(position) % text.size
  if new_byte is some(byte) { text[at] = byte } else { text.truncate(at) }
  _ = parse(text) catch _ {}
}
