# Notes

## Open questions
None.

## Rules that must always hold
1. Every quantity in the quoted range earns at least the minimum margin on its total. That's its quantity times its row's unit price, plus the row's two charges, once.
2. A unit price never rises at a higher break.
3. Sheets and tools are counted whole: enough for the order and its scrap, and none to spare.
4. Each quantity is costed by its cheapest process, and the SIMD loops match the plain version to the cent.
5. A customer is told to round an order up exactly when a larger order's total is less.
6. The process that's shown for a quantity is the one that it was costed by.
7. `list`, `order`, `costs` and `quote` agree to the cent on what an order comes to.
8. A quotation never shows a cost, a margin or a process. Two jobs with the same part name, range, prices and charges at the same breaks, shown the same way, give the same quotation.
9. No command shows a row that has an agreed price at any other unit price.
10. Every break that the program chooses takes at least 2% off the unit price, with or without separate charges.

## Other rules
- Margin is a share of the price: at 25%, a cost of 75.00 sells for 100.00.
- Scrap is a share of the parts started: at 20%, 100 good parts take 125 starts. Scrapped parts use time, material and tool life.
- An order pays for whole tools and sheets, and nothing left over is credited.
- One process makes exactly the order. It isn't split, or made in a larger batch.
- If two processes cost the same, the one that's listed first is chosen.
- Setup and running time share one hourly rate. Their cost is rounded up to the cent once for each order.
- The first break is `min_quantity`. If the job has `break_quantities`, the others are just those, however many `max_breaks` allows, and rows at the same price stay separate.
- Breaks that the program chooses fall on round quantities: whole numbers that are 1, 1.2, 1.5, 2, 2.5, 3, 4, 5, 6 or 8 times a power of ten. So a range with none in it, such as 8,001 to 9,999, gets one price.
- Of the lists that keep rule 10, it takes the one that overcharges least, added up over `min_quantity` and the larger round quantities in the range. So there may be fewer rows than `max_breaks`, and on a tie, fewer rows win.
- Without separate charges, an order's overcharge is how far its unit price is above the lowest safe price, as a share of that price.
- With them, it's how far its total is above the least total that earns the margin (whole cents, at least 0.01), as a share of that total, rounded down to a millionth. If lists of the same length tie, the one whose first differing break is smaller wins.
- A row's separate charges come from the process that's cheapest at its first quantity. Setup is its setup time at its hourly rate, and tooling is one of its tools, or 0.00. Each is that exact cost raised to the minimum margin, and rounded up to the cent once.
- Without agreed prices, a row's unit price is the lowest whole cent, at least 0.01 and at least the next row's, at which every quantity in the row earns the margin. So it pays for any further tools, and a tool that wears out late in the range can hold up the prices before it.
- An agreed price changes only its own row's unit price. The other rows keep the prices that they'd have without it, and breaks and separate charges don't move.
- Agreed prices that would break rule 1 or 2 are refused by every command, even by `order` for a quantity in another row. So each has to be at least the price that its row would have had, and at most the price of the row before, agreed or not. The message gives the first entry that isn't, and the limit that it passes.
- If an agreed price is too low, and later rows have that limit as their lowest price too, the message names the last of them as needing it. Its quantity is written without commas.
- If that limit is over 10 million, the message gives no price. It says that no agreed price is high enough, and to remove it, and still names a later row that needs it.
- `"break_quantities": null` and `"agreed_prices": null` are refused, with advice to fill the field in or remove it, although `"tool": null` means no tool.
- An amount, such as an agreed price, may be written in quotes, or with zeros after its second decimal place.
- A quoted amount, time or percentage that has a comma is refused by name, with advice to use a decimal point and no commas. Without the quotes it isn't JSON, and the message gives only its place in the file.
- Where processes trade places in short runs, the list shows one row that names them all. They trade places when one loses the lead and gets it back, with only short runs in between, and at least one of its own two runs is short. Every other change of process starts a new row.
- A run is short if its length is under a quarter of the quantity that it starts at. The range's first and last runs never count as short.
- Rounding up isn't advised if the larger order's total would only be the same. If two larger orders tie for the least, the smaller is advised.
- `order` refuses a quantity outside the quoted range. A margin that's shown is rounded down.
- The CSV has no byte-order mark, so Excel shows a name such as Fräse wrongly.
