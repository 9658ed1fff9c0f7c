# Christmas Tree Harvest Shares

This program helps a Christmas tree grower decide which trees to sell now and which to keep for
later years. It sets aside the cut-your-own fields, reserves enough young trees for each signed
contract, and divides the rest among the buyers who are asking for trees. It prints a tagging list for
each field and a forecast of shortages. It's a library in Stet, with a small command.

## Making a plan

Build the command, and run it on the demo's farm and requests:

    stet build -o out/harvest-shares
    out/harvest-shares demo/farm.json demo/requests.json

It prints this:

    Hilltop: tagging list
    species     feet  grade    trees  cut in  order  customer
    Fraser fir     6  premium    167  2027    R-1    Miller's Garden
    Fraser fir     6  premium    333  2029    C-1    Miller's Garden
    Fraser fir     7  no. 1      200  2027    R-1    Miller's Garden

    Creekside: tagging list
    species     feet  grade  trees  cut in  order  customer
    Fraser fir     4  no. 1    299  2031    C-2    City Lots
    Fraser fir     4  no. 1      1  no tag
    Balsam fir   6.5  no. 1     33  2027    R-1    Miller's Garden  (substitute)
    Balsam fir   6.5  no. 1    145  2027    R-2    City Lots
    Balsam fir   6.5  no. 1     72  2027    R-3    Scout Troop

    Roadside: 400 trees set aside for cut-your-own

    Requests
    year  order  customer         ordered  tagged  expected  short
    2027  R-1    Miller's Garden      400     400       400      0
    2027  R-2    City Lots            200     145       145     55
    2027  R-3    Scout Troop          100      72        72     28

    Forecast for signed contracts
    year  order  customer         ordered  tagged  expected  short
    2029  C-1    Miller's Garden      300     333       300      0
    2031  C-2    City Lots            250     299       196     54
    Shortage in 2031: 54 trees

An order is either a signed **contract** or a **request**, which is a sale that you haven't committed
to. Some trees die each year, so a later order is tagged more than it asked for. Its **survivors** are
the tagged trees that should last until its year, and the `expected` column counts them.

Leave out the requests to see what's left to sell after the contracts. Add `--json` for output that
another program can read. The exit code is 0 for a plan, even one with shortages, 2 for bad input,
and 3 if the output couldn't be written.

### Describing your farm

Start from [demo/farm.json](demo/farm.json) and [demo/requests.json](demo/requests.json).

| In the farm | What it holds |
|-|-|
| `year` | This is the season being planned, when the trees were counted. |
| `species` | This lists the names of the species. |
| `fields` | Each has a `name`, and may have `"cut_your_own": true`. |
| `counts` | Each has a `field`, `species`, `height`, `grade` and number of `trees`, and their `growth` and `loss_percent` for a year. |
| `customers` | Each has a `name` and a `standing`, and may have `"on_hold": true`. Standing 1 is the best. |
| `contracts` | This lists the signed orders. |

An order has an `id`, a `customer`, the `year` to cut in, a number of `trees`, and the choices that
it `accepts`. Those are its first choice, and then its substitutes in order. A choice has a `species`,
a `min_height` and a `max_height`, which are both included, and a list of `grades`.

The grades are `premium`, `no_1`, `no_2` and `cull`. Heights and growth are in feet, up to 1,000.
They and losses may have two decimal places. A count or an order has at most a billion trees. No two
counts may have the same field, species, height and grade, so list two such plantings as separate
fields.

### How the trees are shared

Orders are **equals** if they're all contracts or all requests, with the same year and standing.
Equals are **alike** if they also list the same choices in the same order.

1. Contracts come before any request. Within each, the earlier year goes first, and then the better
   standing. An order may be filled in part.
2. Equals that compete for trees get the same fraction of what they ordered, and all get their first
   choices before any gets a substitute. One that ends up full may be moved to a substitute for another.
3. Orders are moved to other trees that they accept, if that makes room for another order or spares
   one a substitute.
4. Alike orders get the same mix of first choice and substitutes, in proportion to what they ordered.

[NOTES.md](NOTES.md) has the exact rules.

## Planning again once the trees are tagged

Save a plan's tags, and give them to each later plan of that season. Here the demo's contract C-1
grows from 300 trees to 320:

    out/harvest-shares demo/farm.json demo/requests.json --print-tags > out/tags.json
    sed '/C-1/s/300/320/' demo/farm.json > out/farm.json
    out/harvest-shares out/farm.json demo/requests.json --tagged out/tags.json

It prints the whole new plan, and ends with what the crew has to change:

    Changes to tags
    field    species     feet  grade    order  change  why
    Hilltop  Fraser fir     6  premium  R-1       -22  for a contract
    Hilltop  Fraser fir     6  premium  C-1       +22

Add `--print-tags` to that command to get the new plan's tags. Print them to a new file, since the
shell would empty the old one before it's read. Give the requests each time, or their tags come off.

A tag stays even if another order has better priority, or better trees are free. It comes off only for
these reasons, which are applied in turn.

| Why | When |
|-|-|
| `no order` | Its order isn't listed. |
| `cut-your-own` | Its field is now a cut-your-own field. |
| `not accepted` | Its buyer won't accept those trees in the order's year. |
| `spare` | The order's tags give at least one whole survivor more than it ordered. |
| `for a contract` | It's a request's, and a contract has no other trees that do as well. The request that's last in priority gives way first. |

## Putting a customer on hold

To keep a customer's requests out of the plan until they've paid, give that customer
`"on_hold": true`. Their requests get no trees and are marked `(on hold)`, but their contracts are
served as usual. A hold takes no tags off. To free a held request's tagged trees, plan once with that
request left out.

## Limits

These hold on any farm, even one with no losses:

- A second choice comes before an equal's third. If there are only pines, a buyer who lists them second
  is filled before one who lists them third gets any.
- Equals that aren't alike can get uneven shares of a substitute.
- Rounding can leave an equal a tree or two above an even share, or a few with very heavy losses.
  Rounding for many small orders can cost a large equal up to a tree for each of them.
- An earlier contract isn't moved to substitutes only to even out later ones. So two equals can be far
  apart, if the one that's ahead holds nothing that the other accepts.
- Rounding can leave an alike order off its share of a choice by one tree for each of its choices, plus
  one. Losses add another tree, or more in a very large group.
- Old tags can leave a contract shorter than it need be, since one contract's tags don't come off for
  another. If a contract is short, compare a plan made without `--tagged`.

Where some counts lose more than others, the plan is a good one but may not be the best:

- A cleverer plan might shrink a shortage, even with trees that a request was sold, or spare a buyer
  some substitutes. It might take tags off fewer trees, or more evenly, or off a held request's trees in
  place of another's.
- A contract can lose all of its first choice to save another a few trees.
- A fresh plan for the trees that are left after a sale can come out shorter. The trees that a plan
  reserved still meet its forecast, so keep its tags once you've sold from it.
- A contract keeps any trees that making room for requests turns up for it, and its first choice too.
  That can put it ahead of a short equal.
- An even mix can cost an alike order or a later one a tree. A sale may never cost a contract that
  tree, so in rare cases alike contracts stay uneven.
- With counts of over 100,000 trees and very uneven losses, the search can stop early. That can leave a
  needless substitute, or leave a contract far shorter than it need be while requests are filled.

A farm with 500 counts and 200 orders takes a fraction of a second. A crowded one with 3,000 counts and
1,000 orders takes 5 to 20 seconds.

## Using the library

`harvest.plan(farm, requests)` returns a `Plan`, or fails with a `problems.Problem` if the records
have a mistake. `Report(plan)` arranges it as tagging lists and a forecast. A report's `sheet()`
returns its tags, and `harvest.plan(farm, requests, sheet)` plans around them. The input's types are in
[src/farm.stet](src/farm.stet).

The library uses no files, clock or network. It isn't a package, so import its modules by path, as this
program in src/ would:

```stet
import ./farm { Choice, Count, Customer, Farm, Field, Order }
import ./harvest

fn firs(id: farm.Name, year: farm.Year, trees: farm.Trees, height: farm.Height) -> Order {
  wanted = Choice { species: "fir", min_height: height, max_height: height, grades: [:no_1] }
  Order { id, customer: "Ann", year, trees, accepts: [wanted] }
}

fn main() {
  six_footers = Count {
    field: "Hill", species: "fir", height: 6, grade: :no_1, trees: 150, growth: 1, loss_percent: 10,
  }
  hill_farm = Farm {
    year: 2027,
    species: ["fir"],
    fields: [Field { name: "Hill" }],
    counts: [six_footers],
    customers: [Customer { name: "Ann", standing: 1 }],
    contracts: [firs("later", 2029, 81, 8)],
  }

  // It takes 100 trees to leave 81 in two years, so only 50 can be sold now.
  plan = harvest.plan(hill_farm, [firs("now", 2027, 70, 6)])
  Console.print("{plan.expected}")  // [81, 50]
}
```

## What's proved, and what's only tested

These are **proved** of every plan that the library returns:

- No tree is assigned twice or goes missing, and every number of trees is whole.
- Buyers get only a species, height and grade that they accept, as the trees will be in their year.
  Nothing in a cut-your-own field is tagged.
- An order is forecast to get its whole survivors, up to what it ordered. A tree's chance of surviving
  is never rounded up.
- No request creates or deepens a shortage. Each contract expects as many trees as this planner gives
  it with no requests and the same old tags, and as many of its first choice, less one at most.
- A request on hold is given no new trees.
- An old tag that none of the first four reasons applies to stays on, unless it's a request's and
  contracts get the trees. This doesn't cover an order that has a survivor to spare.
- A short contract couldn't get one more survivor from the untagged trees and those of requests. A short
  request that isn't on hold couldn't from the untagged trees and those newly tagged for requests that
  come after it. With no requests, that also holds among the contracts.

For the last two, the planner checks its answer on every call, and moves trees until they hold.

It's also **proved** that a report is true to its plan. Each count is in its own field's list, with a
line for each of its tags, and no two counts in a list look the same. Each order is shown once with the
plan's numbers, and the old tags plus the changes are exactly the new tags.

The rest is **only tested**, with examples and on random farms:

- Sound records get a plan in reasonable time, and mistakes are refused.
- Orders are moved to make room, and nobody has a needless tree or substitute. Plans are compared with
  the best that a linear program can find.
- Equals get fair shares and keep their first choices, and alike orders get the same mix.
- A request doesn't move an earlier request to a substitute, or a contract to a worse one.
- The right tags come off, each with the right reason, and planning again from a plan's own tags changes
  none.
- A hold costs nobody else anything.
- The files are read correctly, and the tables, JSON and tags are printed correctly.

The ranges of the numbers that come in, and the planner's own arithmetic, are checked as it runs. An
overflow would stop the program.

## Changing the program

Start at [src/harvest.stet](src/harvest.stet), and then read [src/sharing.stet](src/sharing.stet), which
has the planner's steps in order. Each .tests file in src/ covers one module or subject, and test/ has
scripts that run large farms. Check a change with `stet prove --thorough` and
`stet test --thorough --scripts`.
