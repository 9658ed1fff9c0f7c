# Makes large random farms for the scripts here, and runs the built program on them.
import json
import os
import random
import subprocess

YEAR = 2027
MOST_TREES = 1_000_000_000
GRADES = ["premium", "no_1", "no_2"]


def random_season(seed, counts, orders, species, most_in_count, most_in_order, losses):
    rng = random.Random(seed)
    names = [f"species {n}" for n in range(species)]
    fields = [{"name": f"field {n}", "cut_your_own": n % 10 == 0} for n in range(counts // 30 + 3)]

    def count():
        return {
            "field": rng.choice(fields)["name"], "species": rng.choice(names),
            "height": rng.randint(2, 9), "grade": rng.choice(GRADES),
            "trees": rng.randint(0, most_in_count), "growth": rng.choice([0.75, 1]),
            "loss_percent": rng.choice(losses),
        }

    def choice():
        lowest = rng.randint(5, 8)
        return {
            "species": rng.choice(names), "min_height": lowest,
            "max_height": lowest + rng.randint(1, 3), "grades": GRADES[:rng.randint(1, 3)],
        }

    def order(name, year):
        return {
            "id": name, "customer": f"customer {rng.randint(1, 3)}", "year": year,
            "trees": rng.randint(1, most_in_order),
            "accepts": [choice() for _ in range(rng.randint(1, 3))],
        }

    farm = {
        "year": YEAR, "species": names, "fields": fields,
        "counts": [count() for _ in range(counts)],
        "customers": [{"name": f"customer {n}", "standing": n} for n in (1, 2, 3)],
        "contracts": [order(f"C-{n}", YEAR + rng.randint(0, 6)) for n in range(orders // 2)],
    }
    separate_rows(farm)
    return farm, [order(f"R-{n}", YEAR) for n in range(orders // 2)]


# Moves each count that looks like an earlier one to a new field of the same kind. The counts keep
# their order, so the plan is the same.
def separate_rows(farm):
    fields = {field["name"]: field for field in farm["fields"]}
    seen = set()
    for at, count in enumerate(farm["counts"]):
        looks = count["field"], count["species"], count["height"], count["grade"]
        if looks in seen:
            name = f"{count['field']}, row {at}"
            farm["fields"].append({**fields[count["field"]], "name": name})
            count["field"] = name
        seen.add(looks)


# Has every buyer order from the same few lines, so that most orders are alike.
def with_few_lines(lines, farm, requests):
    rng = random.Random(lines)
    orders = farm["contracts"] + requests
    on_offer = [order["accepts"] for order in orders[:lines]]
    for order in orders:
        order["accepts"] = rng.choice(on_offer)
    return farm, requests


# A tree's chance of lasting until a year. As in the plan, it's rounded down each year.
def billionths(count, year):
    chance = 10**9
    for _ in range(year - YEAR):
        chance = chance * (100 - count["loss_percent"]) // 100
    return chance


# The positions of the order's choices that the trees meet.
def accepts(order, count):
    height = count["height"] + count["growth"] * (order["year"] - YEAR)
    return [
        at for at, choice in enumerate(order["accepts"])
        if choice["species"] == count["species"] and count["grade"] in choice["grades"]
        and choice["min_height"] <= height <= choice["max_height"]
    ]


def count_of(line):
    return line["field"], line["species"], line["height"], line["grade"]


def run(farm, requests, seconds, tags=None, output="--json"):
    for name, value in ("farm", farm), ("requests", requests), ("tags", tags):
        with open(name, "w") as file:
            json.dump(value, file)
    command = [os.environ["PROGRAM"], "farm", "requests", output]
    if tags:
        command += ["--tagged", "tags"]
    return json.loads(subprocess.check_output(command, timeout=seconds))


def expected_trees(report):
    contracts = [contract for year in report["forecast"] for contract in year["contracts"]]
    return {outcome["order"]: outcome["expected"] for outcome in contracts + report["requests"]}
