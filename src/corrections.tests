import ./job { AgreedPrice, Job, named_refusal, outcome, refusal }
import ./job_text { bracket_json, with_field }

// The fields come from the Job type, so a new amount is covered as soon as this job has one.
test "a comma gets a correction in every field that takes a quoted number, and in no other" {
  full = Job {
    ..job.parse(bracket_json),
    break_quantities: [500],
    agreed_prices: [AgreedPrice { quantity: 500, unit_price: 2.4 }],
  }

  lines = json.pretty(json.encode(full)).lines()
  at = each(0..lines.size)
  (name, some(value)) = lines[at].cut(':') else return
  if value.ends_with("[") or value.ends_with("\{") { return }

  before = lines[..at].join("\n") + name + ":"
  after = (if value.ends_with(",") { "," } else { "" }) + lines[at + 1..].join("\n")
  is_amount = not value.has('"') and outcome(before + `"2.40"` + after) == "accepted"

  typed = each(`"2,40"`, `"1,000"`, `"1.000,50"`, `",5"`, `"€ 2,40"`, `"2\u002c40"`)
  message = outcome(before + typed + after)
  if is_amount {
    field = outcome(before + "true" + after).cut(':').0
    expect message == "{field}: must use a decimal point and no commas"
  } else {
    expect not message.contains("comma")
  }

  expect not outcome(before + each(`"cheap"`, `["2,40"]`, "null") + after).contains("comma")
}

test "a correction is about the value that was refused, wherever it's written" {
  rate = each(`"95,00"`, "\n\t " + `"9,5"`)
  text = concat([each("", "\u{feff}"), with_field(bracket_json, "processes[0].hourly_rate", rate)])
  expect outcome(text) == `"processes[0].hourly_rate": must use a decimal point and no commas`

  expect refusal("processes[0].hourly_rate", `95, "hourly_rate": "9,5"`)
    == `"processes[0].hourly_rate": appears twice`
  expect named_refusal(`[20], "break_quantities": null`) == `"break_quantities": appears twice`
  expect named_refusal("[null]") == `"break_quantities[0]": is null`
  expect refusal("cost", `"9,5"`).contains("isn't allowed here")
}

test "a null gets a correction only in the job's own two lists" {
  field = each("break_quantities", "agreed_prices")
  expect refusal(field, "null") == "\"{field}\": is null, so fill it in or remove it"
  expect refusal("processes[0].{field}", "null").contains("isn't allowed here")
  expect not refusal(each("processes[0].{field}", "processes", "max_breaks"), "null")
    .contains("fill it in")
}
