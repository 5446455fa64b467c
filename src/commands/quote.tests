// `breaks quote`: the copy that's sent to the customer.
import server/scenarios { CommandResult, run_command }
import ../job_text {
  pin_json, request_json, tooled_spacer_json, with_agreed, with_fields, without_field,
}
import ../main { with_tool }

test "a quotation has a line for each row of the list" with scenarios {
  expected = """
    Mounting bracket: quotation

    Quantity  Unit price      Total  Holds up to  Round up
           1       87.27      87.27            2  from 2, order 3 for 92.19
           3       30.73      92.19            7  from 4, order 8 for 104.56
           8       13.07     104.56           19  from 11, order 20 for 134.20
          20        6.71     134.20           79  from 54, order 80 for 356.00
          80        4.45     356.00          799  from 463, order 800 for 2,056.00
         800        2.57   2,056.00       14,999  from 8,639, order 15,000 for 22,200.00
      15,000        1.48  22,200.00       50,000

    """
  with_tool(() => {
    expect run_command("quote bracket.json") == CommandResult { stdout: expected }
  })
}

test "a quotation shows separate charges, even at 0.00" with scenarios {
  expected = """
    Mounting bracket: quotation

    Quantity  Unit price   Setup   Tooling      Total  Holds up to  Round up
          25        4.63   31.67      0.00     147.42           99  from 88, order 100 for 437.67
         100        4.06   31.67      0.00     437.67          499  from 344, order 500 for 1,425.01
         500        2.21  133.34    186.67   1,425.01        2,499  from 2,444, order 2,500 for 5,720.01
       2,500        2.16  133.34    186.67   5,720.01        9,999  from 7,868, order 10,000 for 17,313.34
      10,000        0.99  480.00  6,933.34  17,313.34       50,000

    """
  with_tool(() => {
    expect run_command("quote -", input: request_json) == CommandResult { stdout: expected }
  })
}

test "with separate charges, no row is repeated, and the faster process gets one" with scenarios {
  expected = """
    Pin: quotation

    Quantity  Unit price   Setup  Tooling     Total  Holds up to  Round up
           1        4.00   80.00     0.00     84.00        1,199  from 1,183, order 1,200 for 4,808.00
       1,200        3.34  800.00     0.00  4,808.00        5,000

    """
  with_tool(() => {
    expect run_command("quote -", input: pin_json) == CommandResult { stdout: expected }
  })
}

test "rounding up isn't advised if the larger order's total is only the same" with scenarios {
  input = """
    \{"part": "Tag", "max_quantity": 5, "min_margin_percent": 20, "max_breaks": 2,
     "separate_charges": true,
     "processes": [
       \{"name": "Etch", "hourly_rate": 60, "setup_minutes": 30, "cycle_seconds": 0,
        "scrap_percent": 0, "sheet": \{"cost": 60, "parts": 4}}]}
    """
  expected = """
    Tag: quotation

    Quantity  Unit price  Setup  Tooling   Total  Holds up to  Round up
           1       75.00  37.50     0.00  112.50            1
           2       37.50  37.50     0.00  112.50            5

    """
  with_tool(() => {
    expect run_command("quote -", input) == CommandResult { stdout: expected }
  })
}

test "a quotation holds an agreed price, and its total and advice follow" with scenarios {
  together = without_field(request_json, "separate_charges")
  input = with_agreed(together, [(500, "2.95")])
  expected = """
    Mounting bracket: quotation

    Quantity  Unit price      Total  Holds up to  Round up
          25        5.86     146.50           99  from 75, order 100 for 438.00
         100        4.38     438.00          499  from 337, order 500 for 1,475.00
         500        2.95   1,475.00        2,499  from 1,916, order 2,500 for 5,650.00
       2,500        2.26   5,650.00        9,999  from 7,655, order 10,000 for 17,300.00
      10,000        1.73  17,300.00       50,000

    """
  with_tool(() => {
    expect run_command("quote -", input) == CommandResult { stdout: expected }
  })
}

test "a quotation is the same for other costs, margin and process at the same prices"
    with scenarios {
  // Everything costs half as much, and sells for twice the markup.
  other = with_fields(tooled_spacer_json, [
    ("min_margin_percent", "60"),
    ("processes[0].name", `"Lathe"`),
    ("processes[0].hourly_rate", "30"),
    ("processes[0].sheet.cost", "0.25"),
    ("processes[0].tool.cost", "25"),
  ])
  with_tool(() => {
    sent = run_command("quote -", input: tooled_spacer_json)
    expect sent.exit_code == 0 and run_command("quote -", input: other) == sent
  })
}

test "quote fails as list does" with scenarios {
  with_tool(() => {
    expect run_command("quote x") == run_command("list x")
    expect run_command("quote -", input: "[") == run_command("list -", input: "[")
    expect run_command("quote").exit_code == 2
  })
}
