# Reviews
The owner has decided all the points below. Points 8, 11 and 12 (for quoted amounts) were mended, and the rest stand as they work today.

## 2027-01-09, after agreed prices (0b0484e)
**No bug was found.**

### What was tried
- About 16,000 generated jobs, through every command of the built program, against a separate model of the rules that took only the program's own choice of breaks from it. They had up to 36 processes, ties, fields at their limits, and names with commas, quotes, formulas and other scripts. About 4,400 held agreed prices, and 1,300 had one that had to be refused. Every amount, margin, piece of advice, row of the table of processes and limit in a refusal matched.
- 45 jobs of 6 to 100 million quantities, most with processes that keep trading places. `list` matched `--plain`, and naming 100 breaks didn't change the table of processes. With 200 processes, 100 million quantities and separate charges, `list` took 9 s.
- A CSV of 100 million rows with two agreed prices. No row was missing, below the margin or off its agreed price.
- Odd numbers (exponents, quotes, a third decimal place, past 2^64), repeated fields, a byte-order mark, other encodings, and a job that was cut short, given twice, linked, or replaced during a run. Also a full disk, a closed output, and the CSV piped back in. Each gave the right answer or was refused.

### For the owner to decide
These follow NOTES.md or README.md, so they aren't bugs, but each could hurt a user. "The request" is examples/request.json.

1. **One part past a tool's life can multiply every unit price, with no warning.** In the job below, the rows sell at 0.29, 0.17 and 0.16. With `max_quantity` at 10,001, all three sell at 0.83, so an order of 5,000 goes from 7,546.67 to 10,896.67. That order needs one tool, which its tooling charge has already paid for. Should `list` say which quantity holds a price up?

       {"part": "Clip", "min_quantity": 100, "max_quantity": 10000, "min_margin_percent": 25,
        "separate_charges": true, "break_quantities": [1000, 5000],
        "processes": [{"name": "Die", "hourly_rate": 60, "setup_minutes": 60, "cycle_seconds": 1,
          "scrap_percent": 0, "sheet": {"cost": 10, "parts": 100}, "tool": {"cost": 5000, "life": 10000}}]}

2. **Separate charges can give the margin away.** The request's quotation shows tooling of 6,933.34 for a die that costs 5,200.00, so a customer who knows the die's price can work out the 25%. At a margin of 0, the charges are the costs themselves. Is that within rule 8?
3. **An order can be charged for another process's setup and tool.** In the request, 9,999 parts are costed by the stamping die, but pay the turret punch's 186.67 for tooling. The margin holds, but the tooling on the quotation isn't the tool that's used.
4. **An agreed price can be refused although nothing is lost by it** (the open question in NOTES.md). In the request, 2.22 at 2,500 earns more than the margin, but is a cent above the row before. Every command then refuses the job, until a higher price is entered at 500 too, which the customer never agreed.
5. **A mistyped agreed price in the first row goes straight to the customer.** No row comes before it, so only the limit of 10 million applies. In the request, 463 for 4.63 quotes 25 parts at 11,606.67, and nothing marks the row.
6. **Parts that cost under a cent are overpriced.** A million washers that cost 1,893.34 are quoted at 10,000.00, a margin of 81% where 25% was asked. Is a price per thousand wanted?
7. **The CSV has no byte-order mark,** and NOTES.md says that Excel then shows a name such as Fräse wrongly. The mark is indeed missing. Excel wasn't tried.

## 2027-01-09, a second look at the same code (ea117d9)
**No bug was found.**

### What was tried
- The breaks that the program chooses, which the first review left out. On about 4,800 jobs, 1,800 of them over a million quantities, a separate search found no better choice, to the program's precision of a millionth. It took each round quantity's price from the program. Every break was round and took at least 2% off, and separate charges moved none.
- The same jobs on a build without AVX-512, and on the build from before agreed prices (562ac63). `list`, `order` and `costs` (for the last 20,001 quantities) gave the same bytes. bench/requote.py took 1.7 s before agreed prices and after, and 3.5 s without AVX-512. The example at 100 million quantities gave the same list on 1 to 4 cores.
- The 24 cases that came with the spec and all the tickets so far.
- About 31,000 process names in the CSV, including every mix of up to four commas, semicolons, quotes, signs and 7s. Each cell stayed in its column. A name such as +GF+ EDM gets a ' in front, so that it isn't a formula.
- The CSV sent to a terminal, a socket and a non-blocking pipe, stopped and continued, interrupted, and cut off by a limit on file size. It was whole, or the exit code said that it wasn't. Also a job that arrived a byte at a time, odd command lines, and 75 odd or wrong fields.
- Many processes. 5,000 that keep trading places take 1 s for 50,000 quantities, but 20,000 take 75 s. No desk has that many, so it isn't counted as a bug.

### For the owner to decide
An owner could fairly accept each of these, so they aren't counted as bugs. Points 6 and 7 above need no decision, since the ticket that added `quote` settled both.

8. **With separate charges, the program's own breaks can all be wasted.** The job below gets six rows, from 1, 3, 8, 20, 50 and 250, and every one is 4.00 each plus 80.00 setup. None is left for the lathe, which is cheapest from 1,081. So 5,000 pins come to 20,080.00, against 17,500.00 with `"break_quantities": [1200]`. The spec asks for a short, sensible list. Should breaks be chosen with the charges in mind, or identical rows be joined?

       {"part": "Pin", "max_quantity": 5000, "min_margin_percent": 25, "separate_charges": true,
        "processes": [
          {"name": "Mill", "hourly_rate": 60, "setup_minutes": 60, "cycle_seconds": 60,
           "scrap_percent": 0, "sheet": {"cost": 2, "parts": 1}},
          {"name": "Lathe", "hourly_rate": 60, "setup_minutes": 600, "cycle_seconds": 30,
           "scrap_percent": 0, "sheet": {"cost": 2, "parts": 1}}]}

9. **A customer's last quantity just short of a change of process can nearly double the largest orders.** In the request, make the last break 6,200, and 50,000 parts come to 56,913.34. Make it 6,000, and they come to 107,820.01, since that row has the turret punch's charges and price. Should `list` warn when a row is far above the margin at its far end?
10. **An agreed unit price doesn't hold the total.** In the request without separate charges, 2.95 agreed at 500 comes to 1,475.00. With them it's still accepted, and comes to 1,795.01. A customer whose 2.95 included setup and tooling then pays for both again. Should the charges be open to agreement too?
11. **A later row can make an agreed price be refused** (point 4, from the other side). In point 1's job, set `max_quantity` to 10,001 and the breaks to 1,000 and 10,001. An agreed 0.17 at 1,000 earns the margin throughout its row, but the desk is told to raise it to 0.83. The message doesn't say that the row at 10,001 is the cause.
12. **A decimal comma gets little help.** `"unit_price": "2,40"` is refused by name, but only with "isn't valid". Without the quotes, the message gives a byte's position and no field. The ticket asks for a message that says what to correct.
