#!/usr/bin/env python3
# Puts a customer on hold on very large farms, before and after their trees are tagged.
from collections import Counter

from farms import MOST_TREES, expected_trees, random_season, run, with_few_lines

HELD = "customer 1"  # who has the best standing


def with_hold(farm):
    customers = [{**each, "on_hold": each["name"] == HELD} for each in farm["customers"]]
    return {**farm, "customers": customers}


def check_fresh(farm, requests, seconds):
    report = run(with_hold(farm), requests, seconds)
    for request, line in zip(requests, report["requests"], strict=True):
        if request["customer"] == HELD:
            assert line["on_hold"] and line["tagged"] == 0 and line["short"] == request["trees"]

    others = [request for request in requests if request["customer"] != HELD]
    lines = [line for line in report["requests"] if "on_hold" not in line]
    assert {**report, "requests": lines} == run(farm, others, seconds)


# The crew tags before the hold, and before half of the contracts are signed.
def check_tagged(farm, requests, seconds):
    early = {**farm, "contracts": farm["contracts"][::2]}
    old = run(early, requests, seconds, output="--print-tags")
    report = run(with_hold(farm), requests, seconds, old)

    held = {request["id"] for request in requests if request["customer"] == HELD}
    gained = Counter()
    for change in report["changes"]:
        if change["order"] in held:
            assert change["why"] == "for a contract"
        if change["order"].startswith("C") or change["change"] < 0:
            count = change["field"], change["species"], change["height"], change["grade"]
            gained[count] += change["change"]
    assert all(trees >= 0 for trees in gained.values())

    expected = expected_trees(report)
    for name, without_sales in expected_trees(run(farm, [], seconds, old)).items():
        assert expected[name] >= without_sales


def check(farm, requests, seconds=120):
    check_fresh(farm, requests, seconds)
    check_tagged(farm, requests, seconds)


check(*random_season(1, 3000, 1000, 5, 1000, 3500, [2, 3, 5, 8, 12]))
for seed in range(1, 6):
    check(*with_few_lines(20, *random_season(seed, 500, 200, 5, 1000, 3500, [2, 3, 5, 8, 12])))
for seed in range(50):
    check(*random_season(seed, 20, 24, 2, MOST_TREES, MOST_TREES, [0, 3, 5, 12, 30, 90]), seconds=20)
