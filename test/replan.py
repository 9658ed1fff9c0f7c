#!/usr/bin/env python3
# Plans very large farms again around their tags, through the built program's own files.
from collections import Counter

from farms import MOST_TREES, count_of, expected_trees, random_season, run, with_few_lines


def by_count_and_order(lines, amount):
    return Counter({(count_of(line), line["order"]): line[amount] for line in lines})


# The crew tags before `late` of the contracts are signed, and before the last requests come in.
def check_replan(late, farm, requests, seconds=120):
    early = {**farm, "contracts": farm["contracts"][late:]}
    old = run(early, requests[len(requests) // 10:], seconds, output="--print-tags")
    new = run(farm, requests, seconds, old, "--print-tags")
    report = run(farm, requests, seconds, old)

    tags = by_count_and_order(old["tags"], "trees")
    tags.update(by_count_and_order(report["changes"], "change"))
    assert tags == by_count_and_order(new["tags"], "trees")

    # Only requests lose tags, and on each count the contracts gain at least as many.
    gained = Counter()
    for change in report["changes"]:
        is_signed = change["order"].startswith("C")
        if change["change"] < 0:
            assert not is_signed and change["why"] == "for a contract"
        if is_signed or change["change"] < 0:
            gained[count_of(change)] += change["change"]
    assert all(trees >= 0 for trees in gained.values())

    expected = expected_trees(report)
    for name, without_sales in expected_trees(run(farm, [], seconds, old)).items():
        assert expected[name] >= without_sales
    assert run(farm, requests, seconds, new) == {**report, "changes": []}


for late in 50, 500:
    check_replan(late, *random_season(1, 3000, 1000, 5, 1000, 3500, [2, 3, 5, 8, 12]))
for seed in range(1, 11):
    season = random_season(seed, 500, 200, 5, 1000, 3500, [2, 3, 5, 8, 12])
    check_replan(10 * seed, *(with_few_lines(20, *season) if seed % 2 else season))
for seed in range(100):
    season = random_season(seed, 20, 24, 2, MOST_TREES, MOST_TREES, [0, 3, 5, 12, 30, 90])
    check_replan(seed % 13, *season, seconds=20)
