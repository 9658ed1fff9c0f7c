#!/usr/bin/env python3
# Puts a customer on hold on very large farms, before and after their trees are tagged.
from farms import (
    checked_replan, large_season, run, season_of_huge_counts, very_large_season, with_few_lines,
)

HELD = "customer 1"  # who has the best standing


def with_hold(farm):
    customers = [{**each, "on_hold": each["name"] == HELD} for each in farm["customers"]]
    return {**farm, "customers": customers}


def check_fresh(farm, requests, seconds):
    report = run(with_hold(farm), requests, seconds)
    for request, line in zip(requests, report["requests"], strict=True):
        if request["customer"] == HELD:
            assert line["on_hold"] and line["tagged"] == 0 and line["short"] == request["trees"]

    others = [request for request in requests if request["customer"] != HELD]
    lines = [line for line in report["requests"] if "on_hold" not in line]
    assert {**report, "requests": lines} == run(farm, others, seconds)


# The crew tags before the hold, and before half of the contracts are signed.
def check_tagged(farm, requests, seconds):
    early = {**farm, "contracts": farm["contracts"][::2]}
    old = run(early, requests, seconds, output="--print-tags")
    report = checked_replan(with_hold(farm), requests, seconds, old)

    held = {request["id"] for request in requests if request["customer"] == HELD}
    for change in report["changes"]:
        if change["order"] in held:
            assert change["why"] == "for a contract"


def check(farm, requests, seconds=120):
    check_fresh(farm, requests, seconds)
    check_tagged(farm, requests, seconds)


check(*very_large_season())
for seed in range(1, 6):
    check(*with_few_lines(20, *large_season(seed)))
for seed in range(50):
    check(*season_of_huge_counts(seed), seconds=20)
