// Jobs that every command refuses: first for how they're entered, and then for their agreed prices.
import server/scenarios { CommandResult, run_command }
import ../job_text {
  bracket_json, request_json, spacer_json, tooled_spacer_json, with_agreed, with_field,
  without_field,
}
import ../main { with_tool }

// There's an order in each row, and one outside the range.
fn expect_refused(input: Str, message: Str) {
  for command in [
    "list -", "list - --plain", "quote -", "order - 50", "order - 1", "order - 300", "order - 301",
    "costs -",
  ] {
    expect run_command(command, input)
      == CommandResult { exit_code: 1, stderr: "breaks: {message}\n" }
  }
}

test "every command refuses two names that differ only by case and a space" with scenarios {
  processes = """
    [\{"name": "Mill", "hourly_rate": 60, "setup_minutes": 30, "cycle_seconds": 30,
      "scrap_percent": 0, "sheet": \{"cost": 0.5, "parts": 1}},
     \{"name": "mill ", "hourly_rate": 60, "setup_minutes": 20, "cycle_seconds": 40,
      "scrap_percent": 0, "sheet": \{"cost": 0.5, "parts": 1}}]
    """
  with_tool(() => {
    expect_refused(
      with_field(spacer_json, "processes", processes),
      "two processes have the same name",
    )
  })
}

test "every command refuses a break outside the range" with scenarios {
  beyond = with_field(
    without_field(tooled_spacer_json, "separate_charges"),
    "break_quantities",
    "[100, 301]",
  )
  with_tool(() => {
    for command in ["quote -", "list -", "order - 1", "costs -"] {
      expect run_command(command, input: beyond) == CommandResult {
        exit_code: 1,
        stderr: "breaks: break_quantities must all be from min_quantity to max_quantity\n",
      }
    }
  })
}

test "every command refuses agreed prices that aren't at the customer's breaks, in order"
    with scenarios {
  unnamed = without_field(spacer_json, "break_quantities")
  with_tool(() => {
    expect_refused(
      with_agreed(spacer_json, [(60, "2.5")]),
      "each quantity in agreed_prices must be min_quantity or one of break_quantities",
    )
    expect_refused(
      with_agreed(unnamed, [(1, "40")]),
      "agreed_prices needs break_quantities, so add those or remove agreed_prices",
    )
    expect_refused(
      with_agreed(spacer_json, [(50, "2.5"), (50, "2.6")]),
      `"agreed_prices": must have strictly rising quantities`,
    )
  })
}

test "every command says what to do about a decimal comma, or a list that's null" with scenarios {
  with_tool(() => {
    expect_refused(
      with_agreed(request_json, [(500, `"2,40"`)]),
      `"agreed_prices[0].unit_price": must use a decimal point and no commas`,
    )
    expect_refused(
      with_field(request_json, "agreed_prices", "null"),
      `"agreed_prices": is null, so fill it in or remove it`,
    )
    expect_refused(
      with_field(bracket_json, "break_quantities", "null"),
      `"break_quantities": is null, so fill it in or remove it`,
    )
  })
}

test "every command refuses an agreed price that misses the margin" with scenarios {
  with_tool(() => {
    expect_refused(
      with_agreed(spacer_json, [(50, "1.99")]),
      "agreed_prices: the price at 50 is too low to keep the minimum margin, with no rise at a "
        + "later break. Raise it to at least 2.00, or remove it",
    )
  })
}

test "a refusal names the later row that holds a price up" with scenarios {
  clip = """
    \{"part": "Clip", "min_quantity": 100, "max_quantity": 10001, "min_margin_percent": 25,
     "separate_charges": true, "break_quantities": [1000, 5000, 10001],
     "processes": [
       \{"name": "Die", "hourly_rate": 60, "setup_minutes": 60, "cycle_seconds": 1,
        "scrap_percent": 0, "sheet": \{"cost": 10, "parts": 100},
        "tool": \{"cost": 5000, "life": 10000}}]}
    """
  with_tool(() => {
    expect_refused(
      with_agreed(clip, [(1000, "0.17")]),
      "agreed_prices: the price at 1000 is too low to keep the minimum margin, with no rise at a "
        + "later break. Raise it to at least 0.83, or remove it. The row at 10001 needs that price",
    )
  })
}

test "a refusal doesn't ask for a price over 10 million" with scenarios {
  hull = """
    \{"part": "Hull", "max_quantity": 5, "min_margin_percent": 25, "break_quantities": [2],
     "processes": [
       \{"name": "Yard", "hourly_rate": 0, "setup_minutes": 0, "cycle_seconds": 0,
        "scrap_percent": 0, "sheet": \{"cost": 9000000, "parts": 1}}]}
    """
  too_low = "is too low to keep the minimum margin, with no rise at a later break."
  hopeless = "The least price is over 10 million, so no agreed price is high enough: remove it"
  with_tool(() => {
    expect_refused(
      with_agreed(hull, [(1, "10000000")]),
      "agreed_prices: the price at 1 {too_low} {hopeless}. The row at 2 needs that price",
    )

    // These need just over 10 million, and exactly that.
    expect_refused(
      with_agreed(with_field(hull, "processes[0].sheet.cost", "7500000.01"), [(2, "5")]),
      "agreed_prices: the price at 2 {too_low} {hopeless}",
    )
    expect_refused(
      with_agreed(with_field(hull, "processes[0].sheet.cost", "7500000"), [(2, "5")]),
      "agreed_prices: the price at 2 {too_low} Raise it to at least 10000000.00, or remove it",
    )
  })
}

test "every command refuses an agreed price that's above the row before" with scenarios {
  with_tool(() => {
    expect_refused(
      with_agreed(spacer_json, [(200, "2.01")]),
      "agreed_prices: the price at 200 is above the one at 50, and a unit price never rises. "
        + "Lower it to at most 2.00, or agree a higher price at 50",
    )
  })
}
