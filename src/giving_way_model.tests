// Takes the requests' tags off a tree at a time, as NOTES.md describes it, and compares the result
// with the plan's. Losses are equal, so a contract needs as many trees wherever they stand.
import random
import ./farm { Loss }
import ./measures { trees_in }
import ./seasons { Season, choice_met, model_tiers, random_season }
import ./tagged_seasons { TaggedSeason, with_later_holds, with_tags }

// Some of the farm's counts.
data Region {
  spare: Int,            // its trees, less those of contracts that couldn't do as well outside it
  elsewhere: List<Int>,  // for each request, the trees that it had outside the region
}

// Each contract is due what it would have with no requests. But moving them can bring together two
// fractions of a survivor, and a short contract is then due the tree that a request would have had.
fn trees_due(given: TaggedSeason) -> List<List<Int>> {
  result = given.plan()
  without = given.plan_without_requests()
  List.filled_by(without.orders.size, order => {
    has_gained = result.expected[order] > without.expected[order]
    trees_in(if has_gained { result } else { without })[order]
  })
}

fn regions(given: TaggedSeason) -> List<Region> {
  farm = given.season.farm
  kept = given.kept()
  reserved = trees_due(given)

  // Each is the counts that would do as well for some of a contract's trees, and how many those
  // are.
  var needs = List<(Int, Int)>()
  for order, contract in farm.contracts {
    for at, count in farm.counts {
      choice = choice_met(contract, count) else continue
      var as_good = 0
      for other, trees in farm.counts {
        if choice_met(contract, trees) is some(met) and met <= choice { as_good |= 1 << other }
      }

      needs.push((1 << at, kept[order][at]))
      needs.push((as_good, reserved[order][at] - kept[order][at]))
    }
  }

  List.filled_by(1 << farm.counts.size, set => {
    inside = List.filled_by(farm.counts.size, at => at).filter(at => ((1 << at) & set) != 0)
    Region {
      spare: inside.sum(at => Int(farm.counts[at].trees))
        - needs.sum(((counts, trees)) => if (counts & ~set) == 0 { trees } else { 0 }),
      elsewhere: kept[farm.contracts.size..].map(had => had.sum() - inside.sum(at => had[at])),
    }
  })
}

// By Hall's condition, how many trees are missing if each request is to keep this many.
fn missing(all: [Region], keeps: [Int]) -> Int {
  var most = 0
  for region in all {
    var needed = -region.spare
    for request, trees in keeps { needed += max(0, trees - region.elsewhere[request]) }
    most = max(most, needed)
  }

  most
}

fn model_keeps(given: TaggedSeason) -> List<Int> {
  all = regions(given)
  signed = given.season.farm.contracts.size
  ordered = given.season.requests.map(request => request.trees)
  var keeps = given.kept()[signed..].map(had => had.sum())
  for tier in reverse model_tiers(given.season).filter(tier => tier[0] >= signed) {
    loop {
      var next: Int? = none
      for request in tier.map(at => at - signed) {
        var fewer = copy keeps
        fewer[request] -= 1
        if missing(all, fewer) == missing(all, keeps) { continue }
        if next is some(other)
            and keeps[request] * ordered[other] < keeps[other] * ordered[request] {
          continue
        }

        next = request
      }

      keeps[next else break] -= 1
    }
  }

  keeps
}

// Most requests are equals, so that they have to share what the contracts take.
fn season_of_equals(edit rng: random.Rng, loss: Loss) -> Season {
  var season = random_season(edit rng, [loss], 3, size: 2)
  season.farm.counts.truncate(6)
  for edit request in season.requests {
    if rng.below(3) > 0 { request.customer = "regular" }
  }

  season
}

fn check_who_gives_way(given: TaggedSeason) {
  kept = given.kept()
  trees = trees_in(given.plan())
  signed = given.season.farm.contracts.size
  keeps = List.filled_by(given.season.requests.size, request => {
    var total = 0
    for at, had in kept[signed + request] { total += min(had, trees[signed + request][at]) }
    total
  })

  expect keeps == model_keeps(given)
}

fn check_seasons(seed: u32) {
  var rng = random.new(seed)
  for loss in [0, 0, 10, 35] {
    for _ in 0..5 {
      season = season_of_equals(edit rng, Loss(loss))
      check_who_gives_way(with_tags(edit rng, season))
    }
  }
}

test "with equal losses, the same tags come off as if they went one at a time" (seed: u32) {
  check_seasons(seed)
}

// On one of this seed's farms, a contract does better than it would with no requests.
test "a request loses the tree that gives a short contract one more survivor" {
  check_seasons(3263)
}

// On one of this seed's farms, the first request's moves give a contract a better choice.
test "a contract goes back to the choice that it was reserved, so that equals give way evenly" {
  check_seasons(116083)
}

fn check_seasons_with_holds(seed: u32) {
  var rng = random.new(seed)
  for loss in [0, 0, 10, 35] {
    for _ in 0..3 {
      season = season_of_equals(edit rng, Loss(loss))
      given = with_tags(edit rng, season)
      check_who_gives_way(with_later_holds(edit rng, given))
    }
  }
}

test "it's the same with requests on hold, whose tags are the first to come off" (seed: u32) {
  check_seasons_with_holds(seed)
}
