// `breaks order`: how one order is costed and priced.
import server/scenarios { CommandResult, run_command }
import ../job_text {
  bracket_json, pin_json, request_json, spacer_json, with_agreed, with_field, with_fields,
}
import ../main { with_tool }

test "an order shows each process's cost, and the price" with scenarios {
  expected = """
    Mounting bracket: an order of 500

    Process       Starts  Sheets  Tools  Machine  Material   Tooling      Cost
    Laser            511      11      0   967.69    418.00      0.00  1,385.69
    Turret punch     519      13      1   422.94    494.00    140.00  1,056.94  cheapest
    Stamping die     506      10      1   385.30    380.00  5,200.00  5,965.30

    Price: 4.45 each, 2,225.00 in all, for a margin of 52.49%
    Round up: 800 come to 2,056.00, which is 169.00 less

    """
  with_tool(() => {
    expect run_command("order bracket.json 500") == CommandResult { stdout: expected }
    expect run_command("order - 500", input: bracket_json) == CommandResult { stdout: expected }
  })
}

test "an order pays its row's charges, whichever process makes it" with scenarios {
  expected = """
    Mounting bracket: an order of 450

    Process       Starts  Sheets  Tools  Machine  Material   Tooling      Cost
    Laser            460      10      0   873.48    380.00      0.00  1,253.48
    Turret punch     467      12      1   390.58    456.00    140.00    986.58  cheapest
    Stamping die     455       9      1   382.75    342.00  5,200.00  5,924.75

    Price: 4.06 each, plus 31.67 setup and 0.00 tooling, 1,858.67 in all, for a margin of 46.92%
    Round up: 500 come to 1,425.01, which is 433.66 less

    """
  with_tool(() => {
    expect run_command("order - 450", input: request_json) == CommandResult { stdout: expected }
  })
}

test "a large order pays the price and charges of the faster process's row" with scenarios {
  expected = """
    Pin: an order of 5,000

    Process  Starts  Sheets  Tools   Machine   Material  Tooling       Cost
    Mill      5,000   5,000      0  5,060.00  10,000.00     0.00  15,060.00
    Lathe     5,000   5,000      0  3,100.00  10,000.00     0.00  13,100.00  cheapest

    Price: 3.34 each, plus 800.00 setup and 0.00 tooling, 17,500.00 in all, for a margin of 25.14%

    """
  with_tool(() => {
    expect run_command("order - 5000", input: pin_json) == CommandResult { stdout: expected }
  })
}

test "an order anywhere in a row pays its agreed price" with scenarios {
  input = with_agreed(request_json, [(100, "4.25"), (500, "2.4")])
  expected = """
    Mounting bracket: an order of 2,300

    Process       Starts  Sheets  Tools   Machine  Material   Tooling      Cost
    Laser          2,347      49      0  4,359.19  1,862.00      0.00  6,221.19
    Turret punch   2,384      57      1  1,583.38  2,166.00    140.00  3,889.38  cheapest
    Stamping die   2,324      42      1    476.20  1,596.00  5,200.00  7,272.20

    Price: 2.40 each, plus 133.34 setup and 186.67 tooling, 5,840.01 in all, for a margin of 33.40%
    Round up: 2,500 come to 5,720.01, which is 120.00 less

    """
  with_tool(() => {
    expect run_command("order - 2300", input) == CommandResult { stdout: expected }
  })
}

test "an order is rounded up past the next row, if that row's agreed price is dear" with scenarios {
  washer = with_fields(spacer_json, [
    ("part", `"Washer"`),
    ("min_quantity", "10"),
    ("max_quantity", "200"),
    ("break_quantities", "[50, 100]"),
  ])
  input = with_agreed(washer, [(10, "5"), (50, "4")])
  expected = """
    Washer: an order of 40

    Process  Starts  Sheets  Tools  Machine  Material  Tooling   Cost
    Mill         40      40      0    50.00     20.00     0.00  70.00  cheapest

    Price: 5.00 each, 200.00 in all, for a margin of 65.00%
    Round up: 100 come to 163.00, which is 37.00 less

    """
  with_tool(() => {
    expect run_command("order - 40", input) == CommandResult { stdout: expected }
  })
}

test "an order outside the range gets no price" with scenarios {
  from_ten = with_field(bracket_json, "min_quantity", "10")
  with_tool(() => {
    for quantity in [9, 50_001] {
      expect run_command("order - {quantity}", input: from_ten) == CommandResult {
        exit_code: 1,
        stderr: "breaks: {quantity} is outside the quoted range, 10 to 50000\n",
      }
    }

    for quantity in [10, 50_000] {
      result = run_command("order - {quantity}", input: from_ten)
      expect result.stdout.contains("Price:") and not result.stdout.contains("Round up")
    }
  })
}

test "an order outside the range is refused for that, only if the job has no fault" with scenarios {
  too_high = with_agreed(spacer_json, [(200, "2.01")])
  with_tool(() => {
    expect run_command("order - 301", input: spacer_json) == CommandResult {
      exit_code: 1,
      stderr: "breaks: 301 is outside the quoted range, 1 to 300\n",
    }

    expect run_command("order - 301", input: too_high).stderr.contains("Lower it")
  })
}
