#!/usr/bin/env python3
# Plans very large farms again around their tags, through the built program's own files.
from collections import Counter

from farms import (
    checked_replan, count_of, large_season, run, season_of_huge_counts, very_large_season,
    with_few_lines,
)


def by_count_and_order(lines, amount):
    return Counter({(count_of(line), line["order"]): line[amount] for line in lines})


# The crew tags before `late` of the contracts are signed, and before the last requests come in.
def check_replan(late, farm, requests, seconds=120):
    early = {**farm, "contracts": farm["contracts"][late:]}
    old = run(early, requests[len(requests) // 10:], seconds, output="--print-tags")
    new = run(farm, requests, seconds, old, "--print-tags")
    report = checked_replan(farm, requests, seconds, old)

    tags = by_count_and_order(old["tags"], "trees")
    tags.update(by_count_and_order(report["changes"], "change"))
    assert tags == by_count_and_order(new["tags"], "trees")
    assert run(farm, requests, seconds, new) == {**report, "changes": []}


for late in 50, 500:
    check_replan(late, *very_large_season())
for seed in range(1, 11):
    season = large_season(seed)
    check_replan(10 * seed, *(with_few_lines(20, *season) if seed % 2 else season))
for seed in range(100):
    check_replan(seed % 13, *season_of_huge_counts(seed), seconds=20)
