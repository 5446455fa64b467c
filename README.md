# Quantity Breaks for Quotes

`breaks` costs a part at every order quantity by every process, keeps the cheapest, and turns the result into a short price list. Build it with `stet build -o breaks`.

    $ ./breaks list examples/bracket.json
    Mounting bracket: prices for a margin of at least 25%

    Quantity          Unit price  Round up
    1 to 2                 87.27  from 2, order 3 for 92.19
    3 to 7                 30.73  from 4, order 8 for 104.56
    8 to 19                13.07  from 11, order 20 for 134.20
    20 to 79                6.71  from 54, order 80 for 356.00
    80 to 799               4.45  from 463, order 800 for 2,056.00
    800 to 14,999           2.57  from 8,639, order 15,000 for 22,200.00
    15,000 to 50,000        1.48

    Quantity         Cheapest process
    1 to 188         Laser
    189 to 204       Laser or Turret punch
    205 to 6,093     Turret punch
    6,094 to 6,158   Turret punch or Stamping die
    6,159 to 50,000  Stamping die

"Laser or Turret punch" means that the two trade places there, as each needs another whole sheet. `order` explains one quantity:

    $ ./breaks order examples/bracket.json 500
    Mounting bracket: an order of 500

    Process       Starts  Sheets  Tools  Machine  Material   Tooling      Cost
    Laser            511      11      0   967.69    418.00      0.00  1,385.69
    Turret punch     519      13      1   422.94    494.00    140.00  1,056.94  cheapest
    Stamping die     506      10      1   385.30    380.00  5,200.00  5,965.30

    Price: 4.45 each, 2,225.00 in all, for a margin of 52.49%
    Round up: 800 come to 2,056.00, which is 169.00 less

`costs` writes every quantity as CSV, to chart or to audit:

    $ ./breaks costs examples/bracket.json | head -3
    quantity,process,cost,unit_price,margin_percent
    1,Laser,65.45,87.27,25.00
    2,Laser,67.30,87.27,61.44

`quote` prints the copy to send to a customer, which shows no cost, margin or process. [examples/request.json](examples/request.json) is the same part at the customer's own quantities, with setup and tooling shown apart:

    $ ./breaks quote examples/request.json
    Mounting bracket: quotation

    Quantity  Unit price   Setup   Tooling      Total  Holds up to  Round up
          25        4.63   31.67      0.00     147.42           99  from 88, order 100 for 437.67
         100        4.06   31.67      0.00     437.67          499  from 344, order 500 for 1,425.01
         500        2.21  133.34    186.67   1,425.01        2,499  from 2,444, order 2,500 for 5,720.01
       2,500        2.16  133.34    186.67   5,720.01        9,999  from 7,868, order 10,000 for 17,313.34
      10,000        0.99  480.00  6,933.34  17,313.34       50,000

An order's total is its quantity times its row's unit price, plus the row's two charges, once. Margins and advice go by that total. With separate charges, `list` and `order` show them too, and `costs` has `setup_charge` and `tooling_charge` after `unit_price`. If the program chooses the breaks, it goes by those totals too, so separate charges can move them.

To hold a price that was agreed with the customer, add `"agreed_prices": [{"quantity": 500, "unit_price": 2.40}]` to that job. Every order in the row that starts at 500 then pays 2.40 each, and totals, margins and advice follow. The other rows keep their prices, and nothing marks the row. If an agreed price would miss the minimum margin, or make a unit price rise at a higher break, every command refuses the job. At 2.20, they say:

    breaks: agreed_prices: the price at 500 is too low to keep the minimum margin, with no rise at a later break. Raise it to at least 2.21, or remove it

If a later row needs that price, the message names it. If the price would be over 10 million, the message says that no agreed price is high enough.

`list --plain` makes the list without SIMD, in plain integers. A job named `-` is read from standard input. The exit code is 1 if the job, the order or the output is at fault, and 2 for a wrong command line. A pipe that's closed early, as by `head`, ends it quietly with 141.

## The job file
It's JSON, like [examples/bracket.json](examples/bracket.json). Amounts, times and percentages may have two decimal places, and are written with a decimal point and no commas. An unknown field is refused.

| Field | Meaning | Range |
|-|-|-|
| `part` | The part's name | |
| `min_quantity`, `max_quantity` | The range to quote. It starts at 1 by default | 1 to 100 million |
| `min_margin_percent` | The least profit, as a share of the price | 0 to 99.99 |
| `max_breaks` | The most rows in the list if the program chooses the breaks, 6 by default | 1 or more |
| `break_quantities` | The customer's own quantities. Rows then start at `min_quantity`, at each of these, and nowhere else | 1 to 100 of them, strictly rising, in the quoted range |
| `agreed_prices` | Prices to hold, in a job that has `break_quantities`. Each has a `quantity`, which is `min_quantity` or one of those, and that row's `unit_price` | 1 to 101 of them, by strictly rising quantity, each from 0.01 to 10 million |
| `separate_charges` | Whether setup and tooling are charged apart from the unit price | `true`, or `false` by default |
| `processes` | The ways to make the part, each with the fields below | 1 or more |
| `name` | The process's name. Each has to differ by more than its case or a space at one end | |
| `hourly_rate` | The cost of an hour of setup or running | 0 to 100,000 |
| `setup_minutes` | Setup time for each order | 0 to 1 million |
| `cycle_seconds` | Running time for each part started | 0 to 1 million |
| `scrap_percent` | The share of started parts that are lost | 0 to 90 |
| `sheet` | A sheet's `cost`, and the `parts` that it holds | 0 to 10 million, and 1 to 10^12 |
| `tool` | A tool's `cost`, and its `life` in parts started. Leave it out if there's none | The same |

The largest order may cost up to 9 billion by its cheapest process. These limits keep the arithmetic exact. Prices are whole cents, so a part that costs a fraction of a cent still sells for 0.01. [NOTES.md](NOTES.md) says how breaks are chosen.

## Limits to watch for
- A range that ends just past a tool's life can raise every unit price.
- A row's charges come from its first quantity, so a customer's last quantity just short of a change of process leaves larger orders dear.
- Separate charges come on top of an agreed price.
- Only the 10 million limit catches an agreed price that's too high in the first row.
- The CSV has no byte-order mark, so Excel shows a name such as Fräse wrongly.

## Speed
On four cores with AVX-512, the example takes under a millisecond. Raised to 100 million quantities, its list takes 7 ms, against 2.3 s with `--plain` on one core. Its 4.5 GB of CSV takes 0.25 s to make, and longer for a disk to take. Each of these needs under 4 MB of memory.

A list at the customer's quantities takes the same time, with or without agreed prices. Separate charges at the program's own breaks take about twice as long, or 15 ms for the example at 100 million quantities. The range is scanned once without charges, and again with each set of charges that could change a row's price. The slowest job that was tried, with 80 processes that take over in turn, took five times as long. A list with a row for every round quantity needs 11 MB.

`python3 bench/requote.py ./breaks` times a desk's requote of 100 parts, with about ten processes and up to 100 million quantities each. That takes under 2 s.

Every quantity is costed by every process. The first of each 256 is costed in floats, and the rest in 32-bit lanes, by comparing and adding ([src/grid.stet](src/grid.stet)). Where costs climb too steeply for those lanes, or a job has over 32 processes, it's all done in floats, which is about six times slower.

## What's proved, and what's only tested
The proofs are about the figures that the program works out. **The text that it prints from them is only tested,** apart from the CSV's quantities and costs. That includes the wording, the headings, the formatting of numbers, that no line is left out, and that each command prints the right report from the right price list.

Proved for every job that's accepted, with or without `--plain`:

Costs
- An order's cost counts the fewest whole sheets and tools that cover it and its scrap.
- Each order is costed by its cheapest process. A tie goes to the first.
- The SIMD loops give the same process and cost as the plain version, to the cent. `--plain` never runs the SIMD scan, so it's a real check on that scan.
- The table of processes covers the quoted range. Each of its rows has just the processes that are cheapest somewhere in that row.
- Each row of the CSV has the right quantity and cost, digit for digit. Its other cells come from that quantity's process and its row of the price list.

Prices
- Every quantity in the range earns at least the minimum margin on its total, in all four commands.
- A unit price never rises at a higher break.
- Unless it was agreed, a row's price is as low as it can be. A cent less would miss the margin somewhere in the row, or fall below 0.01 or the next row's lowest price.
- With `break_quantities`, rows start at `min_quantity`, at each of those, and nowhere else. Without them, there are at most `max_breaks` rows, and every break takes at least 2% off the unit price, with or without separate charges.
- A row's separate charges are the setup and one tool of the process that's cheapest at its first quantity. Each is raised to the margin, and rounded up once. Without `separate_charges`, there are none.

Agreed prices
- A row that has an agreed price has just that price, in all four commands. The other rows' prices, the breaks and the charges don't change.
- Agreed prices that are correctly entered are refused exactly when they'd miss the margin on some quantity, or make a unit price rise at a higher break.

Advice and quotations
- A customer is told to round up exactly when a larger order's total is less, and is pointed to the order with the least. That holds for `order`, and for the "Round up" column in `list` and `quote`.
- Each row of a quotation has the price list's quantities, price and charges, and the right total.
- A quotation depends only on the part's name, the range, the price list and whether charges are shown. That keeps costs, margins and processes off it, but doesn't stop a customer from working them out. One who knows what a tool costs can get the margin from its charge.

Also only tested:
- Reading the job, and refusing one that's wrongly entered, including the advice about a comma or a null.
- That a run never stops with a panic. The proofs are about runs that finish.
- That the breaks that the program chooses fall on round quantities, and are the best choice, with ties settled as NOTES.md says. A list with too few breaks would keep every proof.
- That the four commands print the same amounts for an order.
- That a refusal of agreed prices names the right entry, limit and later row, advises only a price that can be entered, exits with 1, and prints nothing on standard output.
- Which short runs share a row in the table of processes, and that `--plain` gives the same rows.
- The margins that `order` and the CSV show, and in `order`, the table of costs, the total and the saving.
- That the CSV's name, price and charges are spelled out correctly, each in its own column.

The tests use generated jobs, some with up to 34 processes over three grids of 8,192 quantities, and the edges of the limits. Scripts run the built program at 100 million quantities, and on generated jobs of up to 40 processes and a million quantities. They compare it with `--plain`, and on shorter ranges with the rules worked out again in Python.

Checked at run time: the ranges above, when a job is read, and that the CSV's rows are made in order with none left out.

The main claims are on `Pricing.new` and `lowest_pricing` in [src/pricing.stet](src/pricing.stet), and `stet prove --list-claims` lists the rest. The lemmas are mostly in [src/proofs](src/proofs).
