# Reviews

## 2027-01-09, after agreed prices (0b0484e)
**No bug was found.**

### What was tried
- About 16,000 generated jobs, through every command of the built program, against a separate model of the rules that took only the program's own choice of breaks from it. They had up to 36 processes, ties, fields at their limits, and names with commas, quotes, formulas and other scripts. About 4,400 held agreed prices, and 1,300 had one that had to be refused. Every amount, margin, piece of advice, row of the table of processes and limit in a refusal matched.
- 45 jobs of 6 to 100 million quantities, most with processes that keep trading places. `list` matched `--plain`, and naming 100 breaks didn't change the table of processes. With 200 processes, 100 million quantities and separate charges, `list` took 9 s.
- A CSV of 100 million rows with two agreed prices. No row was missing, below the margin or off its agreed price.
- Odd numbers (exponents, quotes, a third decimal place, past 2^64), repeated fields, a byte-order mark, other encodings, and a job that was cut short, given twice, linked, or replaced during a run. Also a full disk, a closed output, and the CSV piped back in. Each gave the right answer or was refused.

### For the owner to decide
These follow NOTES.md or README.md, so they aren't bugs, but each could hurt a user. "The request" is examples/request.json.

1. **One part past a tool's life can multiply every unit price, with no warning.** In the job below, the rows sell at 0.29, 0.17 and 0.16. With `max_quantity` at 10,001, all three sell at 0.83, so an order of 5,000 goes from 7,546.67 to 10,896.67. That order needs one tool, which its tooling charge has already paid for. Should `list` say which quantity holds a price up?

       {"part": "Clip", "min_quantity": 100, "max_quantity": 10000, "min_margin_percent": 25,
        "separate_charges": true, "break_quantities": [1000, 5000],
        "processes": [{"name": "Die", "hourly_rate": 60, "setup_minutes": 60, "cycle_seconds": 1,
          "scrap_percent": 0, "sheet": {"cost": 10, "parts": 100}, "tool": {"cost": 5000, "life": 10000}}]}

2. **Separate charges can give the margin away.** The request's quotation shows tooling of 6,933.34 for a die that costs 5,200.00, so a customer who knows the die's price can work out the 25%. At a margin of 0, the charges are the costs themselves. Is that within rule 8?
3. **An order can be charged for another process's setup and tool.** In the request, 9,999 parts are costed by the stamping die, but pay the turret punch's 186.67 for tooling. The margin holds, but the tooling on the quotation isn't the tool that's used.
4. **An agreed price can be refused although nothing is lost by it** (the open question in NOTES.md). In the request, 2.22 at 2,500 earns more than the margin, but is a cent above the row before. Every command then refuses the job, until a higher price is entered at 500 too, which the customer never agreed.
5. **A mistyped agreed price in the first row goes straight to the customer.** No row comes before it, so only the limit of 10 million applies. In the request, 463 for 4.63 quotes 25 parts at 11,606.67, and nothing marks the row.
6. **Parts that cost under a cent are overpriced.** A million washers that cost 1,893.34 are quoted at 10,000.00, a margin of 81% where 25% was asked. Is a price per thousand wanted?
7. **The CSV has no byte-order mark,** and NOTES.md says that Excel then shows a name such as Fräse wrongly. The mark is indeed missing. Excel wasn't tried.
