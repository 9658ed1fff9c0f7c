#!/usr/bin/env python3
# Runs the built program on a very large farm and at the limits of its numbers, and checks what it
# prints against the input, in exact fractions.
import json
from collections import Counter, defaultdict
from fractions import Fraction

from farms import (
    MOST_TREES, YEAR, accepts, billionths, expected_trees, large_season, random_season, run,
    season_of_huge_counts, separate_rows, very_large_season, with_few_lines,
)


# For each order, the survivors among its trees that the tagging lists don't mark as substitutes.
def first_choices(farm, report):
    cover = Counter()
    for field, listed in zip(farm["fields"], report["tagging_lists"], strict=True):
        counts = [count for count in farm["counts"] if count["field"] == field["name"]]
        for count, tagged in zip(counts, listed["counts"], strict=True):
            for tag in tagged["tags"]:
                if not tag["is_substitute"]:
                    cover[tag["order"]] += tag["trees"] * billionths(count, tag["cut_in"])
    return Counter({name: total // 10**9 for name, total in cover.items()})


# Checks that alike orders are as near to their shares of each choice as README.md says. `got` has
# each order's survivors by choice. Every customer here has a different standing.
def check_mixes(orders, got, expected):
    groups = defaultdict(list)
    for order in orders:
        groups[order["year"], order["customer"], json.dumps(order["accepts"])].append(order)
    for group in groups.values():
        choices = len(group[0]["accepts"])
        ordered = sum(order["trees"] for order in group)
        left = {order["id"]: expected[order["id"]] for order in group}
        for choice in range(choices):
            mix = {name: min(got[name][choice], most) for name, most in left.items()}
            shared = Fraction(sum(mix.values()))
            for order in group:
                assert abs(mix[order["id"]] - shared * order["trees"] / ordered) <= choices + 2
                left[order["id"]] -= mix[order["id"]]


# What a contract would get if it also had every tree that it accepts and that no contract holds.
def with_unsigned_trees(contract, for_sale, signed):
    cover = 0
    for count, tagged in for_sale:
        if accepts(contract, count):
            others = [tag for tag in tagged["tags"] if tag["order"] != contract["id"]]
            taken = sum(tag["trees"] for tag in others if tag["order"] in signed)
            cover += (count["trees"] - taken) * billionths(count, contract["year"])
    return cover // 10**9


def check(farm, requests, seconds=120):
    report = run(farm, requests, seconds)
    orders = {order["id"]: order for order in farm["contracts"] + requests}
    survivors = defaultdict(Counter)
    for_sale = []
    for field, listed in zip(farm["fields"], report["tagging_lists"], strict=True):
        counts = [count for count in farm["counts"] if count["field"] == field["name"]]
        for count, tagged in zip(counts, listed["counts"], strict=True):
            assert sum(tag["trees"] for tag in tagged["tags"]) + tagged["untagged"] == count["trees"]
            assert not (field["cut_your_own"] and tagged["tags"])
            if not field["cut_your_own"]:
                for_sale.append((count, tagged))
            for tag in tagged["tags"]:
                order = orders[tag["order"]]
                years = order["year"] - YEAR
                assert tag["cut_in"] == order["year"]
                assert accepts(order, count)
                chance = Fraction(100 - count["loss_percent"], 100) ** years
                survivors[order["id"]][accepts(order, count)[0]] += tag["trees"] * chance

    expected = expected_trees(report)
    for name, order in orders.items():
        assert expected[name] <= min(order["trees"], sum(survivors[name].values()))
    for kind in farm["contracts"], requests:
        check_mixes(kind, survivors, expected)
    reserved = run(farm, [], seconds)
    for name, without_sales in expected_trees(reserved).items():
        assert expected[name] >= without_sales
    firsts = first_choices(farm, report)
    for name, without_sales in first_choices(farm, reserved).items():
        assert firsts[name] >= without_sales - 1
    signed = {contract["id"] for contract in farm["contracts"]}
    for contract in farm["contracts"]:
        if expected[contract["id"]] < contract["trees"]:
            assert expected[contract["id"]] == with_unsigned_trees(contract, for_sale, signed)
    return expected


assert sum(check(*very_large_season()).values()) > 900_000

# Enough moves for their rounding to add up. On seed 19, it once cost a contract 12 first choices.
for seed in range(1, 21):
    check(*large_season(seed))

# Requests' moves upset the mixes of contracts here, which have few trees to spare for rounding.
check(*with_few_lines(20, *very_large_season()))
for seed in range(1, 41):
    check(*with_few_lines(20, *large_season(seed)))

# The planner once crept along a few trees at a time on the last five, for half a minute or more.
for seed in [*range(200), 579, 1802, 4244, 6981, 9004]:
    check(*season_of_huge_counts(seed), seconds=20)

# Every number at its limit.
farm, requests = random_season(1, 30, 2, 1, 1, 1, [0])
for count in farm["counts"]:
    count.update(trees=MOST_TREES, height=1000, growth=0, grade="premium")
farm["counts"][0].update(growth=1000)
separate_rows(farm)
for order in farm["contracts"] + requests:
    order.update(trees=MOST_TREES)
    order["accepts"][0].update(min_height=0, max_height=1000)
farm["contracts"][0].update(year=9999)
assert check(farm, requests) == {"C-0": MOST_TREES, "R-0": MOST_TREES}
