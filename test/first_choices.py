#!/usr/bin/env python3
# Checks who holds whose first choice on farms with many equals. It takes a farm of this size, where
# losses differ, for the requests' moves to upset the shares of contracts.
import random

from farms import (
    EXTREME_LOSSES, ORDINARY_LOSSES, accepts, billionths, count_of, random_season, run,
    with_few_lines,
)


def season_of_equals(seed, losses):
    rng = random.Random(seed)
    counts, most = rng.choice([30, 60, 150]), rng.choice([1000, 1000, 10**5, 10**8])
    orders, species = rng.choice([counts // 2, counts]), rng.choice([2, 3, 5])
    demand = most * rng.choice([1, 2, 3])
    farm, requests = random_season(seed, counts, orders, species, most, demand, losses)
    if rng.random() < 0.4:
        with_few_lines(rng.choice([6, 15]), farm, requests)
    last_year, last_customer = rng.choice([2028, 2029, 2031]), f"customer {rng.choice('123')}"
    for order in farm["contracts"] + requests:
        order["year"] = min(order["year"], last_year)
        order["customer"] = min(order["customer"], last_customer)
    return farm, requests


# For each order, the count and survivors of each of its tags.
def holdings(farm, requests):
    counts = {count_of(count): count for count in farm["counts"]}
    years = {order["id"]: order["year"] for order in farm["contracts"] + requests}
    held = {name: [] for name in years}
    for tag in run(farm, requests, 60, output="--print-tags")["tags"]:
        count = counts[count_of(tag)]
        held[tag["order"]].append((count, tag["trees"] * billionths(count, years[tag["order"]])))
    return held


def whole(tags):
    return sum(cover for _, cover in tags) // 10**9


def is_first_choice(order, count):
    return accepts(order, count)[:1] == [0]


# The survivors that an equal could hand to a short order, and still have as large a fraction.
def lead(equal, has, short, gets):
    return (has * short["trees"] - gets * equal["trees"]) // (short["trees"] + equal["trees"])


def check(farm, requests):
    held = holdings(farm, requests)
    before_gains = {**held, **holdings(farm, [])}  # A contract keeps what requests turn up for it.
    for kind in farm["contracts"], requests:
        for short in kind:
            gets = whole(held[short["id"]])
            if gets == short["trees"]:
                continue
            substitutes = []
            for equal in kind:
                if (equal["year"], equal["customer"]) != (short["year"], short["customer"]):
                    continue
                wanted = [tag for tag in held[equal["id"]] if is_first_choice(short, tag[0])]
                substitutes += [tag for tag in wanted if not is_first_choice(equal, tag[0])]
                if whole(wanted) > 2:
                    assert lead(equal, whole(before_gains[equal["id"]]), short, gets) < 2
            assert whole(substitutes) <= 1


for seed in range(100):
    check(*season_of_equals(seed, ORDINARY_LOSSES))

# On these, requests once moved a contract onto the first choice of a short equal.
for seed in 263, 679, 2386:
    check(*season_of_equals(seed, ORDINARY_LOSSES))
for seed in 214, 389, 851, 1177, 2324:
    check(*season_of_equals(seed, EXTREME_LOSSES))
