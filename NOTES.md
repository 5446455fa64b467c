# Notes

## Open questions
SPEC.md is a brief, so these were decided here. Each would change the prices if the owner meant something else.
- Is margin a share of the price, or a markup on the cost? It's a share of the price: at 25%, a cost of 75.00 sells for 100.00.
- Is scrap a share of the parts started, or an addition to the order? It's a share of those started: at 20%, 100 good parts take 125 starts. Scrapped parts use time, material and tool life.
- Does an order pay for a whole tool, even if it uses little of its life? Yes, and likewise for a sheet. Nothing left over is credited.
- May one order be split between processes, or made in a larger batch? No. One process makes exactly the order.
- Is a whole cent fine enough for a unit price? It's assumed so. A part that costs a fraction of a cent still sells for 0.01.
- May a break fall on a quantity that isn't round? No. So a range with no round quantity in it, such as 8,001 to 9,999, gets one price, however far its costs fall.

This one changes only how the CSV looks.
- Will the CSV be opened in Excel? It's assumed to go to other programs too, so it has no byte-order mark. Without one, Excel shows a name such as Fräse wrongly.

This one changes only the speed.
- Must the SIMD loops really "cost every quantity by every process"? It's taken as the method that SPEC.md calls for, so none is skipped. Skipping those that a bound rules out would give the same answers, and that work is most of the time that a large `list` or `order` takes.

## Rules that must always hold
1. Every quantity in the quoted range earns at least the minimum margin.
2. A unit price never rises at a higher break.
3. Sheets and tools are counted whole: enough for the order and its scrap, and none to spare.
4. Each quantity is costed by its cheapest process, and the SIMD loops match the plain version to the cent.
5. A customer is told to round an order up exactly when a larger order costs them less.
6. The process that's shown for a quantity is the one that it was costed by.

## Other rules
- If two processes cost the same, the one that's listed first is chosen.
- Setup and running time share one hourly rate. Their cost is rounded up to the cent once for each order.
- The first break is `min_quantity`. The others fall on round quantities: whole numbers that are 1, 1.2, 1.5, 2, 2.5, 3, 4, 5, 6 or 8 times a power of ten.
- A break's price is the lowest that earns the margin on its own quantity and on every larger one in the range. So a tool that wears out late in the range can hold up the prices before it.
- The breaks are those that overcharge least, as a share of the lowest safe price, added up over the round quantities. Each takes at least 2% off, so there may be fewer than `max_breaks`.
- Where processes trade places in short runs, the list shows one row that names them all. They trade places when one loses the lead and gets it back, with only short runs in between, and at least one of its own two runs is short. Every other change of process starts a new row.
- A run is short if its length is under a quarter of the quantity that it starts at. The range's first and last runs never count as short.
- Rounding up isn't advised if the larger order would only cost the same. If two larger orders tie for the least, the smaller is advised.
- `order` refuses a quantity outside the quoted range. A margin that's shown is rounded down.
