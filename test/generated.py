#!/usr/bin/env python3
"""Runs generated jobs through the built program, and checks what it prints against the rules.

The proofs are about the source. This covers the processor's own instructions, and all the text.
`SEED=n JOBS=n PROGRAM=./breaks test/generated.py` tries other jobs, or more.
"""
import collections
import functools
import json
import os
import random
import re
import subprocess

GRID = 8192
PIECE = 1 << 18
ROUND = {n * 10**power // 10 for n in [10, 12, 15, 20, 25, 30, 40, 50, 60, 80] for power in range(9)}


def any_size(rng, most):
    return rng.randint(0, min(most, 1 << rng.randint(0, most.bit_length() + 1)))


# Until a job is written out, its amounts, times and percentages are in hundredths.
def shop_process(rng, scale):
    return {
        "hourly_rate": rng.randint(0, 15_000),
        "setup_minutes": rng.randint(0, 30_000),
        "cycle_seconds": rng.randint(0, 6000) * scale,
        "scrap_percent": rng.choice([0, rng.randint(0, 600), rng.randint(0, 9000)]),
        "sheet": {"cost": rng.randint(0, 6000) * scale, "parts": rng.randint(1, 70)},
        "tool": {"cost": any_size(rng, 10**9), "life": 1 + any_size(rng, 10**6)},
    }


def wild_process(rng):
    return {
        "hourly_rate": any_size(rng, 10**7),
        "setup_minutes": any_size(rng, 10**8),
        "cycle_seconds": any_size(rng, 10**8),
        "scrap_percent": rng.randint(0, 9000),
        "sheet": {"cost": any_size(rng, 10**9), "parts": 1 + any_size(rng, 10**12 - 1)},
        "tool": {"cost": any_size(rng, 10**9), "life": 1 + any_size(rng, 10**12 - 1)},
    }


def rival_of(rng, process):
    """The same machine on another size of sheet, with another tool, or with no difference."""
    each = min(process["sheet"]["cost"] // process["sheet"]["parts"], 10**7)
    parts = rng.randint(1, 70)
    return rng.choice([
        {**process, "sheet": {"cost": each * parts, "parts": parts}},
        {**process, "tool": {**process["tool"], "life": 1 + any_size(rng, 10**5)}},
        process,
    ])


def any_job(rng, work):
    """`work` is about the most quantities times processes."""
    while True:
        scale, is_wild = rng.choice([1, 1, 30, 1000]), rng.random() < 0.25
        processes = []
        for _ in range(rng.choice([1, 2, 3, 5, 8, 12, 20, 32, 33, 40])):
            if processes and rng.random() < 0.6:
                made = rival_of(rng, rng.choice(processes))
            else:
                made = wild_process(rng) if is_wild else shop_process(rng, scale)
            processes.insert(rng.randint(0, len(processes)), made)

        span = max(min(rng.randint(0, work // len(processes)), 4 * PIECE), GRID)
        first = rng.choice([1, 1 + any_size(rng, 10**8 - 1 - span)])
        if cheapest(processes, first + span)[0] <= 900_000_000_000:
            return {
                "part": "Part",
                "min_quantity": first,
                "max_quantity": first + span,
                "min_margin_percent": rng.choice([0, 2500, 9999, rng.randint(0, 9999)]),
                "max_breaks": rng.randint(1, 12),
                "processes": [{"name": f"P{at}", **made} for at, made in enumerate(processes)],
            }


def any_request(rng, work):
    """A job with the customer's quantities, separate charges or both."""
    job = any_job(rng, work)
    first, span = job["min_quantity"], job["max_quantity"] - job["min_quantity"]
    is_named, job["separate_charges"] = rng.choice([(True, False), (True, True), (False, True)])
    if is_named:
        offsets = [rng.choice([any_size(rng, span), rng.randint(0, span)]) for _ in range(98)]
        named = rng.sample([0, span, *offsets], rng.choice([1, 3, 8, 100]))
        job["break_quantities"] = sorted({first + offset for offset in named})
    return job


def any_charged_job(rng, work):
    return {**any_job(rng, work), "separate_charges": True}


def any_agreement(rng, work):
    """A request with agreed prices, each from its row's lowest to the price of the row before."""
    while True:
        job = any_request(rng, work)
        if "break_quantities" not in job:
            continue
        agreed, most, share = [], 10**9, rng.choice([0.2, 0.7, 1])
        for line in run(job, "quote").splitlines()[3:]:
            quantity, price = numbers(line)[:2]
            if price <= most and rng.random() < share:
                price = rng.choice([most, most, price + any_size(rng, most - price)])
                agreed.append({"quantity": quantity, "unit_price": price})
            most = min(most, price)
        if agreed:
            return {**job, "agreed_prices": agreed}


def shown(hundredths):
    return f"{hundredths // 100}.{hundredths % 100:02}"


def job_text(job):
    amounts = r'("(?:cost|unit_price|\w+_(?:rate|minutes|seconds|percent))": )(\d+)'
    return re.sub(amounts, lambda found: found[1] + shown(int(found[2])), json.dumps(job))


def run(job, command, *arguments):
    line = [os.environ["PROGRAM"], command, "-", *arguments]
    return subprocess.check_output(line, input=job_text(job), text=True)


def up(needed, size):
    return -(-needed // size)


def cost(process, quantity):
    sheet, tool = process["sheet"], process["tool"]
    starts = up(quantity * 10_000, 10_000 - process["scrap_percent"])
    time = process["setup_minutes"] * 60 + starts * process["cycle_seconds"]
    bought = up(starts, sheet["parts"]) * sheet["cost"] + up(starts, tool["life"]) * tool["cost"]
    return up(time * process["hourly_rate"], 360_000) + bought


def cheapest(processes, quantity):
    return min((cost(process, quantity), at) for at, process in enumerate(processes))


def charges(job, first):
    """Returns the charges that are shown for the row that starts at `first`."""
    if not job.get("separate_charges"):
        return []
    process = job["processes"][cheapest(job["processes"], first)[1]]
    cost_share = 10_000 - job["min_margin_percent"]
    setup = process["setup_minutes"] * process["hourly_rate"]
    return [up(setup * 10_000, 6000 * cost_share), up(process["tool"]["cost"] * 10_000, cost_share)]


def numbers(text):
    return [int(number) for number in re.findall(r"\d+", re.sub(r"(?<=\d)[,.](?=\d)", "", text))]


def read_table(job, table):
    """Returns each row's quantities and its other cells, and checks that they cover the range."""
    rows, first = [], job["min_quantity"]
    for line in table.splitlines()[1:]:
        span, *cells = re.split(r"  +", line)
        assert numbers(span)[0] == first, line
        rows.append((range(first, numbers(span)[-1] + 1), cells))
        first = rows[-1][0].stop
    assert first == job["max_quantity"] + 1
    return rows


def allowed_breaks(job):
    first = job["min_quantity"]
    return [first, *sorted(n for n in ROUND if first < n <= job["max_quantity"])]


def check_choice(job, breaks, lowest):
    """Checks that no other breaks overcharge less, or as little with fewer rows."""
    first, allowed, end = job["min_quantity"], allowed_breaks(job), job["max_quantity"] + 1

    def overcharge(start, stop):
        sold = [lowest[n] for n in allowed if start <= n < stop]
        return sum((lowest[start] - price) * 10**6 // price for price in sold)

    def may_follow(start, later):
        return later > start and lowest[later] * 100 <= lowest[start] * 98

    @functools.cache
    def best(start, rows):
        choices = [(overcharge(start, end), 1)]
        for later in allowed:
            if rows > 1 and may_follow(start, later):
                rest, count = best(later, rows - 1)
                choices.append((overcharge(start, later) + rest, count + 1))
        return min(choices)

    assert set(breaks) <= set(allowed) and all(map(may_follow, breaks, breaks[1:])), breaks
    total = sum(map(overcharge, breaks, [*breaks[1:], end]))
    assert (total, len(breaks)) == best(first, job["max_breaks"]), breaks


def best_charged_breaks(job, least):
    """Returns the breaks of a job with separate charges. `least` has each order's least total."""
    allowed, end = allowed_breaks(job), job["max_quantity"] + 1
    stops = [*allowed[1:], end]

    @functools.cache
    def needs(charged):
        spans = map(range, allowed, stops)
        return {span.stop: max(up(least[n] - charged, n) for n in span) for span in spans}

    # A row that's held up to the next one's price takes nothing off, so that's left out.
    @functools.cache
    def row(start, stop):
        charged = sum(charges(job, start))
        each = max(1, *(needs(charged)[n] for n in stops if start < n <= stop))
        sold = [n for n in allowed if start <= n < stop]
        return each, sum((each * n + charged - least[n]) * 10**6 // least[n] for n in sold)

    @functools.cache
    def choices(start, rows):
        """Returns a price and the best list for each place where the first row may stop."""
        found = [(row(start, end)[0], (row(start, end)[1], 1, [start]))]
        for stop in (n for n in allowed if n > start and rows > 1):
            each, overcharge = row(start, stop)
            rests = [rest for price, rest in choices(stop, rows - 1) if price * 100 <= each * 98]
            if rests:
                total, count, breaks = min(rests)
                found.append((each, (overcharge + total, count + 1, [start, *breaks])))
        return found

    return min(choice for _, choice in choices(allowed[0], job["max_breaks"]))[2]


# A row of the printed list. `amounts` is its unit price and then any charges. `round_up` is empty,
# or has the quantity where the advice starts, the order to round up to, and that order's total.
Row = collections.namedtuple("Row", "span amounts round_up")


def read_rows(job, price_table):
    rows, count = [], 3 if job.get("separate_charges") else 1
    for span, cells in read_table(job, price_table):
        rows.append(Row(span, numbers(" ".join(cells[:count])), numbers(" ".join(cells[count:]))))
    return rows


def bill(row, quantity):
    each, *charged = row.amounts
    return each * quantity + sum(charged)


def margin(row, quantity, cents):
    return 10_000 - up(cents * 10_000, bill(row, quantity))


def lowest_prices(job, rows, least):
    """Returns the lowest unit price that earns the margin from each quantity up."""
    lowest, needed = {}, 1
    for row in reversed(rows):
        charged = sum(charges(job, row.span.start))
        for quantity in reversed(row.span):
            needed = max(needed, up(least[quantity] - charged, quantity))
            lowest[quantity] = needed
    return lowest


def best_orders(rows):
    """Returns the total and the size of the order that costs least, from each quantity up."""
    orders, best = {}, None
    for row in reversed(rows):
        for quantity in reversed(row.span):
            this_order = (bill(row, quantity), quantity)
            orders[quantity] = best = min(best or this_order, this_order)
    return orders


def check_processes(job, process_table, best):
    for span, [names] in read_table(job, process_table):
        assert numbers(names) == sorted({best[quantity][1] for quantity in span}), (span, names)


def check_amounts(job, rows, lowest):
    agreed = {entry["quantity"]: entry["unit_price"] for entry in job.get("agreed_prices", [])}
    for row in rows:
        first = row.span.start
        assert row.amounts == [agreed.get(first, lowest[first]), *charges(job, first)], row


def check_breaks(job, rows, least, lowest):
    breaks = [row.span.start for row in rows]
    if "break_quantities" in job:
        assert breaks == sorted({job["min_quantity"], *job["break_quantities"]})
    elif job.get("separate_charges"):
        assert breaks == best_charged_breaks(job, least), breaks
    else:
        assert len(rows) <= job["max_breaks"]
        check_choice(job, breaks, lowest)


def check_advice(rows, orders):
    for row in rows:
        start, order, total = row.round_up or (row.span.stop, None, None)
        for quantity in row.span:
            advised = (total, order) if quantity >= start else (bill(row, quantity), quantity)
            assert advised == orders[quantity], quantity


def check_quote(job, rows):
    expected = [
        [row.span.start, *row.amounts, bill(row, row.span.start), row.span[-1], *row.round_up]
        for row in rows
    ]
    title, blank, _, *lines = run(job, "quote").splitlines()
    assert (title, blank) == ("Part: quotation", "") and list(map(numbers, lines)) == expected, lines


def check_costs(job, rows, best):
    sold = [(row, quantity) for row in rows for quantity in row.span]
    for (row, quantity), line in zip(sold, run(job, "costs").splitlines()[1:], strict=True):
        cents, process = best[quantity]
        cells = map(shown, [cents, *row.amounts, margin(row, quantity, cents)])
        assert line == ",".join([str(quantity), f"P{process}", *cells]), line


def check_order(job, row, quantity, best, orders):
    text = run(job, "order", str(quantity))
    [marked] = [numbers(line) for line in text.splitlines() if line.endswith("cheapest")]
    assert (marked[-1], marked[0]) == best[quantity], text

    paid, (total, order) = bill(row, quantity), orders[quantity]
    round_up = [order, total, paid - total] if order != quantity else []
    expected = [*row.amounts, paid, margin(row, quantity, best[quantity][0]), *round_up]
    assert numbers(text.split("Price:")[1]) == expected, text


def check_rules(rng, job):
    """Checks `list` against the rules, and then the other commands against its rows."""
    quantities = range(job["min_quantity"], job["max_quantity"] + 1)
    best = {quantity: cheapest(job["processes"], quantity) for quantity in quantities}
    cost_share = 10_000 - job["min_margin_percent"]
    least = {quantity: max(up(best[quantity][0] * 10_000, cost_share), 1) for quantity in best}

    _, price_table, process_table = run(job, "list").split("\n\n")
    rows = read_rows(job, price_table)
    lowest, orders = lowest_prices(job, rows, least), best_orders(rows)
    check_processes(job, process_table, best)
    check_amounts(job, rows, lowest)
    check_breaks(job, rows, least, lowest)
    check_advice(rows, orders)

    check_quote(job, rows)
    check_costs(job, rows, best)
    for row in rows:
        check_order(job, row, rng.choice(row.span), best, orders)


def check_against_plain(_, job):
    assert run(job, "list") == run(job, "list", "--plain")


def main():
    rng, count = random.Random(os.environ.get("SEED", "1")), int(os.environ.get("JOBS", 40))
    rounds = [
        (check_rules, any_job, 200_000, count),
        (check_against_plain, any_job, 4_000_000, 8 * count),
        (check_rules, any_request, 100_000, count),
        (check_against_plain, any_request, 2_000_000, 4 * count),
        (check_rules, any_agreement, 50_000, count // 2),
        (check_against_plain, any_agreement, 1_000_000, count // 2),
        (check_rules, any_charged_job, 50_000, count),
    ]
    for check, draw, work, jobs in rounds:
        for _ in range(jobs):
            job = draw(rng, work)
            try:
                check(rng, job)
            except Exception:
                print("This job failed:", job_text(job))
                raise


main()
