"""Times a desk's requote of 100 parts: `python3 bench/requote.py PROGRAM...`.

Each job gets a `list` and an `order`, and three of them write their `costs` to a file. The programs
take turns, and have to write the same bytes.
"""
import hashlib
import json
import math
import os
import random
import statistics
import sys
import tempfile
import time

ROUNDS = int(os.environ.get("ROUNDS", 3))


def between(low, high, share):
    return math.exp(math.log(low) + share * math.log(high / low))


def process(rng, name, speed, sheet_cost):
    """`speed` goes from 0, a short setup with a slow cycle, to 1, a long setup with a fast one."""
    made = {
        "name": name,
        "hourly_rate": round(rng.uniform(60, 160), rng.choice([0, 2])),
        "setup_minutes": round(between(10, 480, speed) * rng.uniform(0.8, 1.2)),
        "cycle_seconds": round(between(120, 1, speed) * rng.uniform(0.8, 1.2), 2),
        "scrap_percent": round(rng.uniform(0.5, 6), rng.choice([1, 2])),
        "sheet": {"cost": sheet_cost, "parts": rng.randint(24, 72)},
    }
    if rng.random() < 0.8:
        made["tool"] = {
            "cost": round(between(40, 8000, speed) * rng.uniform(0.5, 1.5), 2),
            "life": round(between(2000, 400_000, speed) * rng.uniform(0.5, 1.5)),
        }
    return made


def job(rng, number):
    count = rng.randint(8, 12)
    sheet_cost = round(rng.uniform(20, 90), 2)
    processes = [process(rng, f"Process {i}", i / (count - 1), sheet_cost) for i in range(count)]
    if number % 10 == 0:  # The two best are one machine, on two sizes of sheet.
        best = processes[-1]
        each = round(sheet_cost / 80, 2)
        best["sheet"] = {"cost": round(each * 48, 2), "parts": 48}
        larger = {"cost": round(each * 60, 2), "parts": 60}
        processes[-2] = {**best, "name": "Large sheets", "sheet": larger}
    return {
        "part": f"Part {number}",
        "max_quantity": 10 ** (6 + number % 3),
        "min_margin_percent": rng.randint(15, 40),
        "processes": processes,
    }


def commands(folder):
    rng = random.Random(1)
    for number in range(100):
        made = job(rng, number)
        path = f"{folder}/{number}.json"
        with open(path, "w") as file:
            json.dump(made, file, indent=2)
        yield ["list", path]
        yield ["order", path, str(rng.randint(1, made["max_quantity"]))]
        if number in (1, 4, 10):
            yield ["costs", path]


def run(program, command, out, digest):
    """Returns the seconds that one command takes."""
    with open(out, "wb") as file:
        to_file = [(os.POSIX_SPAWN_DUP2, file.fileno(), 1)]
        start = time.perf_counter()
        child = os.posix_spawn(program, [program, *command], {**os.environ}, file_actions=to_file)
        assert os.waitpid(child, 0)[1] == 0, command
        seconds = time.perf_counter() - start
    with open(out, "rb") as file:
        while piece := file.read(1 << 20):
            digest.update(piece)
    os.remove(out)
    return seconds


def main(programs):
    with tempfile.TemporaryDirectory() as folder:
        load = list(commands(folder))
        rounds = {program: [] for program in programs}
        digests = set()
        for _ in range(ROUNDS):
            for program in programs:
                times, digest = {"list": 0, "order": 0, "costs": 0}, hashlib.sha1()
                for command in load:
                    times[command[0]] += run(program, command, f"{folder}/out", digest)
                rounds[program].append({**times, "all": sum(times.values())})
                digests.add(digest.hexdigest())

    for program, times in rounds.items():
        medians = {name: statistics.median(each[name] for each in times) for name in times[0]}
        print(program, *(f"{name} {seconds:.3f} s" for name, seconds in medians.items()), sep="  ")
    print("output:", *digests)
    return len(digests) != 1


if __name__ == "__main__":
    sys.exit(main(sys.argv[1:]))
