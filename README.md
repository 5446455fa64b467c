# Quantity Breaks for Quotes

`breaks` is a command for the quoting desk of a shop that makes parts to order. It works out what a part costs at every order quantity, and turns that into a short price list on which every order earns the shop's minimum margin.

A *process* is one way to make the part, such as a laser or a stamping die. The cheapest process for ten parts is seldom the cheapest for ten thousand. A *break* is a quantity at which a new unit price starts, and each *row* of the price list runs from one break to the next. The desk describes a part, its processes and the range to quote in a *job* file.

## Making a price list
Build the program with `stet build -o breaks`, and run it on the example job:

    $ ./breaks list examples/bracket.json
    Mounting bracket: prices for a margin of at least 25%

    Quantity          Unit price  Round up
    1 to 2                 87.27  from 2, order 3 for 92.19
    3 to 7                 30.73  from 4, order 8 for 104.56
    8 to 19                13.07  from 11, order 20 for 134.20
    20 to 79                6.71  from 54, order 80 for 356.00
    80 to 799               4.45  from 463, order 800 for 2,056.00
    800 to 14,999           2.57  from 8,639, order 15,000 for 22,200.00
    15,000 to 50,000        1.48

    Quantity         Cheapest process
    1 to 188         Laser
    189 to 204       Laser or Turret punch
    205 to 6,093     Turret punch
    6,094 to 6,158   Turret punch or Stamping die
    6,159 to 50,000  Stamping die

"Round up" says when a larger order costs the customer less in all. "Laser or Turret punch" means that the two trade places there, as each needs another whole sheet.

There are three more commands, and a way to check the first:

| Command | What it does |
|-|-|
| `./breaks quote examples/request.json` | Prints the copy to send to a customer, with no cost, margin or process. This job has the customer's own quantities and separate charges. |
| `./breaks order examples/bracket.json 500` | Explains one order: what it costs by each process, its price and its margin. |
| `./breaks costs examples/bracket.json` | Writes every quantity's process, cost, price and margin as CSV. |
| `./breaks list examples/bracket.json --plain` | Makes the same list slowly, in plain integers, as a check on the fast SIMD loops. |

A job named `-` is read from standard input. The exit code is 1 if the job, the order or the output is at fault, 2 for a wrong command line, and 141 if a pipe is closed early.

On four cores, the example takes under a millisecond, and a list for 100 million quantities takes about 7 ms, or twice that with separate charges. A job with over 32 processes, or with very steep costs, is about six times slower. To time a build, run `python3 bench/requote.py ./breaks`.

## The job file
A job is JSON, like [examples/bracket.json](examples/bracket.json). Amounts, times and percentages may have two decimal places, and are written with a decimal point and no commas. An unknown field is refused.

| Field | Meaning | Range |
|-|-|-|
| `part` | The part's name | |
| `min_quantity`, `max_quantity` | The range to quote. It starts at 1 by default | 1 to 100 million |
| `min_margin_percent` | The least profit, as a share of the price. At 25, a cost of 75.00 sells for 100.00 | 0 to 99.99 |
| `max_breaks` | The most rows in the list if the program chooses the breaks, 6 by default | 1 or more |
| `break_quantities` | The customer's own quantities. Rows then start at `min_quantity`, at each of these, and nowhere else | 1 to 100 of them, strictly rising, in the quoted range |
| `agreed_prices` | Prices to hold, in a job that has `break_quantities`. Each has a `quantity`, which is `min_quantity` or one of those, and that row's `unit_price` | 1 to 101 of them, by strictly rising quantity, each from 0.01 to 10 million |
| `separate_charges` | Whether an order pays for setup and tooling once, apart from the unit price | `true`, or `false` by default |
| `processes` | The ways to make the part, each with the fields below | 1 or more |
| `name` | The process's name. Each has to differ by more than its case or a space at one end | |
| `hourly_rate` | The cost of an hour of setup or running | 0 to 100,000 |
| `setup_minutes` | Setup time for each order | 0 to 1 million |
| `cycle_seconds` | Running time for each part started | 0 to 1 million |
| `scrap_percent` | The share of started parts that are lost. At 20, 100 good parts take 125 starts | 0 to 90 |
| `sheet` | A sheet's `cost`, and the `parts` that it holds | 0 to 10 million, and 1 to 10^12 |
| `tool` | A tool's `cost`, and its `life` in parts started. Leave it out if there's none | The same |

[NOTES.md](NOTES.md) has the finer rules, such as how breaks are chosen and when an agreed price is refused.

## Limits to watch for
- A range that ends just past a tool's life can raise every unit price.
- A row's charges come from its first quantity, so a customer's last quantity just short of a change of process leaves larger orders dear.
- Separate charges come on top of an agreed price.
- Only the 10 million limit catches an agreed price that's too high in the first row.
- The CSV has no byte-order mark, so Excel shows a name such as Fräse wrongly.
- Prices are whole cents, so a part that costs a fraction of a cent still sells for 0.01.
- The largest order may cost up to 9 billion by its cheapest process. That and the ranges above keep the arithmetic exact, and are checked when a job is read.

## What's proved
These hold for the figures that the program works out, for every job that's accepted, with or without `--plain`.

- Each order is costed by its cheapest process, or the first of those that tie, with the fewest whole sheets and tools that cover it and its scrap. The SIMD loops agree with the plain version to the cent, and `--plain` never runs their scan.
- Every quantity in the range earns at least the minimum margin on its total, in all four commands, and a unit price never rises at a higher break.
- Unless it was agreed, a row's price is as low as it can be. A cent less would miss the margin somewhere in the row, or fall below 0.01 or the next row's lowest price.
- With `break_quantities`, rows start just where the table above says. Without them, there are at most `max_breaks` rows, and every break takes at least 2% off the unit price.
- A row's separate charges are the setup and one tool, if it has any, of the process that's cheapest at the row's first quantity. Each is raised to the margin, and rounded up once. Without `separate_charges`, there are none.
- An agreed price is its row's price in all four commands, and changes no other price, break or charge. One that's correctly entered is refused exactly when it would miss the margin or make a unit price rise.
- A customer is told to round up exactly when a larger order's total is less, and is pointed to the order with the least.
- The table of processes covers the range, and each of its lines has just the processes that are cheapest somewhere in it.
- A quotation has the price list's quantities, prices and charges, and the right totals. It depends only on those, the part's name and whether charges are shown. A customer who knows what a tool costs can still work out the margin from its charge.
- Each line of the CSV has the right quantity and cost, digit for digit, and its name and amounts come from that quantity's process and row. That no line is left out or out of order is checked on every run.

The main claims are in [src/pricing.stet](src/pricing.stet), their terms are in [src/rules.stet](src/rules.stet), and `stet prove --list-claims` lists them all.

## What's only tested
- The printed text is only tested, apart from the CSV's quantities and costs. That includes the wording, the layout, the spelling of numbers, that no line of a table is left out, and that each command prints the right report from the right price list.
- Tests check that the four commands print the same amounts. They also check the margins that are shown, and the table of costs, the total and the saving in `order`.
- Tests check that the program's breaks are round quantities and the best choice, with ties settled as NOTES.md says. A list with too few breaks would keep every proof.
- Tests check which short runs share a line in the table of processes, and that `--plain` gives the same lines.
- Reading a job is only tested. So are a refusal's exit code and message, including the entry, limit and later row that it names for an agreed price.
- The proofs are about runs that finish, so it's only tested that a run never stops with a panic.

`stet test --scripts` runs the tests, on examples, on generated jobs and at the limits. Its scripts compare the built program with `--plain` at up to 100 million quantities, and on shorter ranges with the rules worked out again in Python.
