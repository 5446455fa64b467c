# Notes

## Rules that must always hold
1. Every quantity in the quoted range earns at least the minimum margin on its total. That's its quantity times its row's unit price, plus the row's two charges, once.
2. A unit price never rises at a higher break.
3. Sheets and tools are counted whole: enough for the order and its scrap, and none to spare.
4. Each quantity is costed by its cheapest process, and the SIMD loops match the plain version to the cent.
5. A customer is told to round an order up exactly when a larger order's total is less.
6. The process that's shown for a quantity is the one that it was costed by.
7. `list`, `order`, `costs` and `quote` agree to the cent on what an order comes to.
8. A quotation never shows a cost, a margin or a process. Two jobs with the same part name, range, prices and charges at the same breaks, shown the same way, give the same quotation.
9. No command shows a row that has an agreed price at any other unit price.
10. Every break that the program chooses takes at least 2% off the unit price.

## Other rules
- One process makes exactly the order, which isn't split or made in a larger batch. Scrapped parts use time, material and tool life, and nothing that's left over is credited. Setup and running time are costed together, and rounded up to the cent once.
- Breaks that the program chooses fall on round quantities: whole numbers that are 1, 1.2, 1.5, 2, 2.5, 3, 4, 5, 6 or 8 times a power of ten. So a range with none in it, such as 8,001 to 9,999, gets one price.
- Of the lists that keep rule 10, the program takes the one that overcharges least, added up over `min_quantity` and the larger round quantities in the range. So there may be fewer rows than `max_breaks`. An order's overcharge is how far its total is above its least total, as a share of that, rounded down to a millionth. Without separate charges, the least total is at the lowest unit price that earns the margin on that order and every larger one. With them, it's the least that earns the margin on that order alone, in whole cents and at least 0.01. On a tie, fewer rows win, and then the list whose first differing break is smaller.
- Rows at the customer's own quantities stay separate even if they have the same price.
- An agreed price has to be at least the price that its row would have had, and at most the price of the row before, agreed or not. Otherwise every command refuses the job, even `order` for a quantity in another row, and gives the first such entry and the limit that it passes. If the price is too low and later rows have the same lowest price, the message names the last of them, without commas, as needing it. If the limit is over 10 million, the message doesn't give it, but says that no agreed price is high enough, and to remove it.
- An amount, a time or a percentage may be written in quotes, or with zeros after its second decimal place. Two mistakes are refused by name, with a correction: such a number in quotes with a comma ("use a decimal point and no commas"), and a `null` for `break_quantities` or `agreed_prices` ("fill it in or remove it"). A `null` for `tool` means no tool.
- Where processes trade places in short runs, the table of processes has one line that names them all. They trade places when one loses the lead and gets it back, with only short runs in between, and at least one of its own two runs is short. A run is short if its length is under a quarter of the quantity that it starts at, unless it's the range's first or last. Every other change of process starts a new line.
- If two larger orders tie for the least total, the customer is advised to round up to the smaller.
- `order` refuses a quantity outside the quoted range.
- A margin that's shown is rounded down.
