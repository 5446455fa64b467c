const bracket: [u8] = embed "../examples/bracket.json"

fn outcome(text: [u8]) -> Text {
  _ = parse(text) catch e { return "{e}" }
  "accepted"
}

// Returns the message for the example job with one edit in it.
fn refusal(before: Str, after: Str) -> Text { outcome(bracket.replace(before, after)) }

test "the example is read exactly" {
  job = parse(bracket)
  expect job.part == "Mounting bracket" and job.max_quantity == 50_000
  expect job.processes[0].tool is none
  expect job.processes[1].scrap_percent.units == 350
  expect job.processes[2].tool == Tool { cost: 5200, life: 250_000 }
}

test "the range starts at 1 and the list has up to 6 rows, unless the job says otherwise" {
  job = parse(bracket.replace(`"min_quantity": 1,`, "").replace(`"max_breaks": 7,`, ""))
  expect job.min_quantity == 1 and job.max_breaks == 6
}

test "a number that makes no sense is refused by name" {
  expect refusal("3.5", "95") == `"processes[1].scrap_percent": must be 0 to 90`
  expect refusal("3.5", "3.555").contains("at most 2 digits after the point")
  expect refusal(": 25,", ": 100,") == `"min_margin_percent": must be at least 0 and less than 100`
  expect refusal(": 48", ": 0").contains("processes[0].sheet.parts")
  expect refusal(": 6000", ": 0").contains("processes[1].tool.life")
  expect refusal("95.00", "-1").contains("processes[0].hourly_rate")
  expect refusal(": 50000", ": 100000001").contains("max_quantity")
  expect refusal(": 7,", ": 0,").contains("max_breaks")
}

// The fields come from the Job type, so a new amount is covered as soon as this job has one.
test "a comma gets advice in every field that takes a quoted number, and in no other" {
  job = Job {
    ..parse(bracket),
    break_quantities: [500],
    agreed_prices: [AgreedPrice { quantity: 500, unit_price: 2.4 }],
  }

  lines = json.pretty(json.encode(job)).lines()
  at = each(0..lines.size)
  (name, some(value)) = lines[at].cut(':') else return
  if value.ends_with("[") or value.ends_with("\{") { return }

  before = lines[..at].join("\n") + name + ":"
  after = (if value.ends_with(",") { "," } else { "" }) + lines[at + 1..].join("\n")
  is_amount = not value.has('"') and outcome(before + `"2.40"` + after) == "accepted"

  typed = each(`"2,40"`, `"1,000"`, `"1.000,50"`, `",5"`, `"€ 2,40"`, `"2\u002c40"`)
  message = outcome(before + typed + after)
  if is_amount {
    field = outcome(before + "true" + after).cut(':').0
    expect message == "{field}: must use a decimal point and no commas"
  } else {
    expect not message.contains("comma")
  }

  expect not outcome(before + each(`"cheap"`, `["2,40"]`, "null") + after).contains("comma")
}

test "advice is about the value that was refused, wherever it's written" {
  text =
    concat([each("", "\u{feff}"), bracket.replace("95.00", each(`"95,00"`, "\n\t " + `"9,5"`))])
  expect outcome(text) == `"processes[0].hourly_rate": must use a decimal point and no commas`

  expect refusal("95.00", `95, "hourly_rate": "9,5"`) == `"processes[0].hourly_rate": appears twice`
  expect named_refusal(`[20], "break_quantities": null`) == `"break_quantities": appears twice`
  expect named_refusal("[null]") == `"break_quantities[0]": is null`
  expect refusal(": 7,", `: 7, "cost": "9,5",`).contains("isn't allowed here")
}

test "a misspelled field isn't costed as free" {
  expect refusal(`"tool"`, `"tol"`).contains("tol isn't allowed here")
}

test "the range runs upward" {
  expect refusal(`"min_quantity": 1`, `"min_quantity": 50000`) == "accepted"
  expect refusal(`"min_quantity": 1`, `"min_quantity": 50001`)
    == "min_quantity is above max_quantity"
}

// Returns the message for the example from 10 up, with this text for the customer's quantities.
fn named_refusal(value: Str) -> Text {
  refusal(`"min_quantity": 1`, `"min_quantity": 10, "break_quantities": ` + value)
}

fn rising(count: Size) -> Text { "{List.filled_by(count, at => 10 + at)}" }

test "a customer may name 1 to 100 quantities, up to each end of the range" {
  expect named_refusal(each("[10]", "[50000]", "[10, 11, 50000]")) == "accepted"
  expect named_refusal(rising(100)) == "accepted"
  expect named_refusal(rising(each(0, 101))) == `"break_quantities": must list 1 to 100 quantities`
}

test "any other break_quantities are refused by name" {
  expect named_refusal(each("[20, 20]", "[20, 40, 30]"))
    == `"break_quantities": must be strictly rising`
  expect named_refusal(each("[9, 20]", "[20, 50001]"))
    == "break_quantities must all be from min_quantity to max_quantity"

  odd = each("[0]", "[-20]", "[100000001]", "[20.5]", `["20"]`, "[null]", "[[20]]", "20", "null")
  expect named_refusal(odd).contains("break_quantities")
}

// Returns the message for the example from 9 up, with breaks at 10 to 109, and this text for the
// agreed prices.
fn agreed_refusal(value: Str) -> Text {
  fields = `"min_quantity": 9, "break_quantities": ` + rising(100) + `, "agreed_prices": ` + value
  refusal(`"min_quantity": 1`, fields)
}

fn entries(quantities: [Int], price: Str = "2.95") -> Text {
  listed = quantities.map(quantity => `{"quantity": ` + "{quantity}" + `, "unit_price": ` + price)
  "[{listed.join("}, ")}}]"
}

test "1 to 101 prices may be agreed, each from 0.01 to 10 million" {
  expect agreed_refusal(entries([each(9, 10, 109)], each("0.01", "8", "10000000"))) == "accepted"
  expect agreed_refusal(entries([10], each(`"2.95"`, "2.950"))) == "accepted"
  expect agreed_refusal(entries(List.filled_by(101, at => 9 + at))) == "accepted"
  expect agreed_refusal(each("[]", entries(List.filled_by(102, at => 9 + at))))
    == `"agreed_prices": must list 1 to 101 entries`
  expect agreed_refusal(entries([10], each("0", "-1", "10000000.01")))
    == `"agreed_prices[0].unit_price": must be 0.01 to 10000000`
}

test "agreed prices go with the customer's quantities, in rising order" {
  expect refusal(": 7,", `: 7, "agreed_prices": ` + "{entries([1])},")
    == "agreed_prices needs break_quantities, so add those or remove agreed_prices"
  expect agreed_refusal(entries([each(1, 8), 10]))
    == "each quantity in agreed_prices must be min_quantity or one of break_quantities"
  expect agreed_refusal(entries([10, each(110, 50_000, 50_001)]))
    == "each quantity in agreed_prices must be min_quantity or one of break_quantities"
  expect agreed_refusal(entries([10, 30, each(20, 30)]))
    == `"agreed_prices": must have strictly rising quantities`
}

test "any other agreed_prices are refused by name" {
  odd = each(
    "null",
    "2.95",
    "[null]",
    "[[10, 2.95]]",
    `{"quantity": 10, "unit_price": 2.95}`,
    `[{"quantity": 10}]`,
    `[{"unit_price": 2.95}]`,
    `[{"quantity": 10.5, "unit_price": 2.95}]`,
    `[{"quantity": 10, "unit_price": 2.95, "note": "a"}]`,
    `[{"quantity": 10, "unit_price": 2.95, "unit_price": 3}]`,
  )
  expect agreed_refusal(odd).contains("agreed_prices")
  expect agreed_refusal(entries([10], each("2.955", `"cheap"`, "null", "1e30")))
    .contains("agreed_prices[0].unit_price")
}

test "charges aren't separate unless the job says true" {
  expect not parse(bracket).separate_charges
  value = each("1", `"true"`, "null")
  expect refusal(": 7,", `: 7, "separate_charges": ` + "{value},").contains("separate_charges")
}

test "there are processes, and their names tell them apart" {
  expect refusal("Laser", "Turret punch") == "two processes have the same name"
  expect refusal("Laser", each(" ", `a\nb`, `\u001b[2J`)).contains("must be one line of text")

  empty = `{"part": "a", "max_quantity": 1, "min_margin_percent": 0, "processes": []}`
  expect parse(empty) fails json.Error { .. }
}

test "a name isn't made different by a space at its end, its case or how an accent was typed" {
  refused = "two processes have the same name"
  expect refusal("Turret punch", each("Laser ", " Laser", `Laser\u00a0`, "laser")) == refused

  accented = bracket.replace("Laser", `Fr\u00e4se`).replace("Turret punch", `Fra\u0308se`)
  expect parse(accented) fails json.Error { .. }
  expect refusal("Turret punch", each("Laser 2", "Läser")) == "accepted"
}

test "only the cheapest process has to stay under the largest cost" {
  largest = bracket.replace("50000,", "100000000,")
  expect parse(largest.replace("95.00", "100000")).max_quantity == 100_000_000
  _ = parse(largest.replace("38.00", "9000")) catch e {
    expect "{e}" == "an order of max_quantity would cost over 9 billion"
    return
  }

  panic("it was accepted")
}

test "a damaged file is read or refused, and never crashes" (position: u16, new_byte: u8?) {
  var text = copy bracket
  at = Int(position) % text.size
  if new_byte is some(byte) { text[at] = byte } else { text.truncate(at) }
  _ = parse(text) catch _ {}
}
