# Makes large random farms for the scripts here, and runs the built program on them.
import json
import os
import random
import subprocess
from collections import Counter

YEAR = 2027
MOST_TREES = 1_000_000_000
GRADES = ["premium", "no_1", "no_2"]

# Each list has the yearly losses, in percent, that a farm's counts are drawn from.
ORDINARY_LOSSES = [2, 3, 5, 8, 12]
EXTREME_LOSSES = [0, 5, 35, 60, 90]
MIXED_LOSSES = [0, 3, 5, 12, 30, 90]


def random_season(seed, counts, orders, species, most_in_count, most_in_order, losses):
    rng = random.Random(seed)
    names = [f"species {n}" for n in range(species)]
    fields = [{"name": f"field {n}", "cut_your_own": n % 10 == 0} for n in range(counts // 30 + 3)]

    def count():
        return {
            "field": rng.choice(fields)["name"], "species": rng.choice(names),
            "height": rng.randint(2, 9), "grade": rng.choice(GRADES),
            "trees": rng.randint(0, most_in_count), "growth": rng.choice([0.75, 1]),
            "loss_percent": rng.choice(losses),
        }

    def choice():
        lowest = rng.randint(5, 8)
        return {
            "species": rng.choice(names), "min_height": lowest,
            "max_height": lowest + rng.randint(1, 3), "grades": GRADES[:rng.randint(1, 3)],
        }

    def order(name, year):
        return {
            "id": name, "customer": f"customer {rng.randint(1, 3)}", "year": year,
            "trees": rng.randint(1, most_in_order),
            "accepts": [choice() for _ in range(rng.randint(1, 3))],
        }

    farm = {
        "year": YEAR, "species": names, "fields": fields,
        "counts": [count() for _ in range(counts)],
        "customers": [{"name": f"customer {n}", "standing": n} for n in (1, 2, 3)],
        "contracts": [order(f"C-{n}", YEAR + rng.randint(0, 6)) for n in range(orders // 2)],
    }
    separate_rows(farm)
    return farm, [order(f"R-{n}", YEAR) for n in range(orders // 2)]


# About 1.5 million trees, and orders for more than that.
def very_large_season():
    return random_season(1, 3000, 1000, 5, 1000, 3500, ORDINARY_LOSSES)


def large_season(seed):
    return random_season(seed, 500, 200, 5, 1000, 3500, ORDINARY_LOSSES)


# Huge counts with wildly uneven losses, where a planner could creep along a few trees at a time.
def season_of_huge_counts(seed):
    return random_season(seed, 20, 24, 2, MOST_TREES, MOST_TREES, MIXED_LOSSES)


# Moves each count that looks like an earlier one to a new field of the same kind. The counts keep
# their order, so the plan is the same.
def separate_rows(farm):
    fields = {field["name"]: field for field in farm["fields"]}
    seen = set()
    for at, count in enumerate(farm["counts"]):
        looks = count["field"], count["species"], count["height"], count["grade"]
        if looks in seen:
            name = f"{count['field']}, row {at}"
            farm["fields"].append({**fields[count["field"]], "name": name})
            count["field"] = name
        seen.add(looks)


# Has every buyer order from the same few lines, so that most orders are alike.
def with_few_lines(lines, farm, requests):
    rng = random.Random(lines)
    orders = farm["contracts"] + requests
    on_offer = [order["accepts"] for order in orders[:lines]]
    for order in orders:
        order["accepts"] = rng.choice(on_offer)
    return farm, requests


# A tree's chance of lasting until a year. As in the plan, it's rounded down each year.
def billionths(count, year):
    chance = 10**9
    for _ in range(year - YEAR):
        chance = chance * (100 - count["loss_percent"]) // 100
    return chance


# The positions of the order's choices that the trees meet.
def accepts(order, count):
    height = count["height"] + count["growth"] * (order["year"] - YEAR)
    return [
        at for at, choice in enumerate(order["accepts"])
        if choice["species"] == count["species"] and count["grade"] in choice["grades"]
        and choice["min_height"] <= height <= choice["max_height"]
    ]


def count_of(line):
    return line["field"], line["species"], line["height"], line["grade"]


def run(farm, requests, seconds, tags=None, output="--json"):
    for name, value in ("farm", farm), ("requests", requests), ("tags", tags):
        with open(name, "w") as file:
            json.dump(value, file)
    command = [os.environ["PROGRAM"], "farm", "requests", output]
    if tags:
        command += ["--tagged", "tags"]
    return json.loads(subprocess.check_output(command, timeout=seconds))


def expected_trees(report):
    contracts = [contract for year in report["forecast"] for contract in year["contracts"]]
    return {outcome["order"]: outcome["expected"] for outcome in contracts + report["requests"]}


# Plans around a plan's old tags, once more contracts have been signed. Checks what has to hold of any
# such plan, and returns its report.
def checked_replan(farm, requests, seconds, old):
    report = run(farm, requests, seconds, old)

    # Only requests lose tags, and on each count the contracts gain at least as many.
    gained = Counter()
    for change in report["changes"]:
        is_signed = change["order"].startswith("C")
        if change["change"] < 0:
            assert not is_signed and change["why"] == "for a contract"
        if is_signed or change["change"] < 0:
            gained[count_of(change)] += change["change"]
    assert all(trees >= 0 for trees in gained.values())

    expected = expected_trees(report)
    for name, without_sales in expected_trees(run(farm, [], seconds, old)).items():
        assert expected[name] >= without_sales
    return report
