# Christmas Tree Harvest Shares

Shares a farm's standing trees among this year's buyers and its future contracts. It sets aside the
cut-your-own fields, reserves enough young trees to meet each signed contract after growth and
losses, and divides the rest by customer standing and accepted substitutes. You get a tagging list
for each field and a forecast of shortages. It's a library in Stet, with a small command.

## The command

    stet release -o out/harvest-shares
    out/harvest-shares demo/farm.json demo/requests.json

That prints [demo/plan.txt](demo/plan.txt), which begins and ends like this:

    Hilltop: tagging list
    species     feet  grade    trees  cut in  order  customer
    Fraser fir     6  premium    167  2027    R-1    Miller's Garden
    Fraser fir     6  premium    333  2029    C-1    Miller's Garden
    Fraser fir     7  no. 1      200  2027    R-1    Miller's Garden
    …
    Forecast for signed contracts
    year  order  customer         ordered  tagged  expected  short
    2029  C-1    Miller's Garden      300     333       300      0
    2031  C-2    City Lots            250     299       196     54
    Shortage in 2031: 54 trees

Leave out the requests to see what's left to sell after the contracts. Add `--json` for output that
another program can read. The exit code is 0 for a plan, even one with shortages, 2 for bad input,
and 3 if the output couldn't be written.

## Planning again around tags

Once the crew has tagged, keep the plan's tags, and give them to each later plan:

    out/harvest-shares farm.json requests.json --print-tags > tags.json
    # The crew tags the trees. Later, an order changes.
    out/harvest-shares farm.json requests.json --tagged tags.json
    out/harvest-shares farm.json requests.json --tagged tags.json --print-tags > new-tags.json
    # Once the crew has made the changes:
    mv new-tags.json tags.json

Print the new tags to a new file, since the shell empties it before the old ones are read. Give the
requests each time too, or all their tags come off. The file has this form:

    {"year": 2027, "tags": [{"field": "Hill", "species": "fir", "height": 6, "grade": "no_1", "order": "R-1", "trees": 40}]}

With `--tagged`, the tagging lists still show the whole plan, and a last section has the net change for
each count and order. If the demo's C-1 grows from 300 trees to 320, it's this:

    Changes to tags
    field    species     feet  grade    order  change  why
    Hilltop  Fraser fir     6  premium  R-1       -22  for a contract
    Hilltop  Fraser fir     6  premium  C-1       +22

With `--json` that's a list, `changes`, in which `why` is null for an addition.

A tag stays, even if another order has better priority, or it's a substitute and better trees are free.
It comes off only for these reasons, applied in turn. A removal for two of them shows the later.

| Why | When |
|-|-|
| `no order` | Its order isn't listed. |
| `cut-your-own` | Its field is one. |
| `not accepted` | Its buyer won't accept those trees in the order's year. |
| `spare` | The order's remaining tags give at least one whole survivor more than it ordered. Trees come off while it stays full, from the worst choice first, and then the tag listed last. |
| `for a contract` | It's a request's, and a contract needs the trees. |

Every contract gets as many trees as it would with no requests and the same tags, and apart from
rounding as good a choice. None is short while requests hold trees that would give it more. It takes
other trees where those do as well. Otherwise the requests whose trees help give way, the last in
priority first. Among equals, each tree comes from whoever has the largest fraction of their order
tagged, and on a tie the last listed. Where losses differ, the plan is a good one, but a cleverer one
might take fewer tags off or take them more evenly.

Freed and untagged trees are then shared as below. Kept trees count toward an order's number, its share
among equals and its mix among alike orders. Priority and evenness hold as far as they can without
moving a kept tag.

- **Tags serve one season.** A file is refused if its year isn't the farm's. It's also refused if a
  tag's count isn't listed, if it has the same count and order twice, or if a count has more tags than
  trees.
- **All the tags go in one file.** `--tagged` is refused if it's given more than once.
- **Planning afresh may shrink a shortage,** since without `--tagged` any tag can move. If a contract
  is short, compare the two plans to see whether tagging again is worth it.

## Putting a customer on hold

To keep a customer's requests out of the plan until they've paid, add `"on_hold": true` to them in the
farm's file:

    {"name": "Ann", "standing": 1, "on_hold": true}

Their requests are given no trees, for any year, even if trees that they accept are left with no tag.
Everyone else is served as if those requests weren't listed. The requests are still checked for
mistakes, and each still has its line:

    Requests
    year  order  customer  ordered  tagged  expected  short
    2027  R-1    Ann            80       0         0     80  (on hold)

With `--json`, such a request ends in `"on_hold": true`. Their signed contracts are served and shown as
usual. To lift the hold, set it to `false` or remove it, and plan again. With `--tagged`, the trees that
were tagged for others in the meantime stay theirs.

**A hold takes no tags off,** since it isn't one of the five reasons. With `--tagged`, a request on hold
keeps the tags that it has and gets no more. Its line counts those trees, and other buyers can't have
them. It's last in priority, so it's the first to give way to a contract. To free its trees, plan once
with that request left out, and the changes will take its tags off as `no order`.

## The input

Start from [demo/farm.json](demo/farm.json) and [demo/requests.json](demo/requests.json), which is a
list of uncommitted orders.

| In the farm | What it holds |
|-|-|
| `year` | The season being planned, when the trees were counted. |
| `species` | The names of the species. |
| `fields` | Each has a `name`, and may have `"cut_your_own": true`. |
| `counts` | Each has a `field`, `species`, `height`, `grade` and number of `trees`, and their `growth` and `loss_percent` for a year. |
| `customers` | Each has a `name` and a `standing`, and may have `"on_hold": true`. Standing 1 is served first. |
| `contracts` | The signed orders. |

An order has an `id`, a `customer`, the `year` to cut in, a number of `trees`, and the choices that
it `accepts`: the first choice, and then the substitutes in order. A choice has a `species`, a
`min_height` and a `max_height`, which are both included, and a list of `grades`.

A farm is refused if two counts have the same field, species, height and grade, since a crew couldn't
tell them apart on a tagging list. List two such plantings as separate fields, such as
"Hill rows 1-9" and "Hill rows 10-18".

The grades are `premium`, `no_1`, `no_2` and `cull`. Heights and growth are in feet, up to 1,000.
They and losses may have two decimal places. A count or an order has at most a billion trees.

## How the trees are shared

1. Contracts come before any request. Within each, the earlier year goes first, and then the better
   standing. Requests on hold take no part.
2. Orders with the same priority that compete for trees get the same fraction of what they ordered,
   apart from rounding. They all get their first choices before any gets a substitute. While one is
   short, no equal has its first choice as a substitute, or with a larger fraction of its own order.
   One that ends up full may be moved to a substitute for an equal.
3. When an order's trees are taken, the orders that hold them are moved to others that they accept.
   They lose no trees by it, except to a short equal, as above. If that turns up trees that an earlier order is short of, it gets them.
4. Substitutes are then taken back wherever moving other orders makes room for a better choice,
   before any later request is served. No request has a substitute while a contract holds its first
   choice and untagged trees would serve that contract as well.
5. Orders that are alike get the same mix. They share the trees of each choice, or for a later year
   the expected survivors, in proportion to what they ordered. An odd tree of the better choice goes
   to the order that's listed first. Orders are alike if they're all contracts or all requests, with
   the same year, the same standing and the same choices in the same order.

These rules have their limits:

- **A second choice comes before an equal's third.** If there are only pines, a buyer who lists them
  second is filled before one who lists them third gets any.
- **Rounding for many small orders can cost a large equal up to a tree for each of them.** Beside 200
  orders for one tree each, an order for 1,000 can get 500 of 700 trees, where its share is 583.
- **A contract can lose all of its first choice to save another a few trees.** One can be given 200
  substitutes so that another expects 8 trees more.
- **An earlier contract isn't moved to substitutes only to even out later ones.** So two equals can be
  far apart, if the one that's ahead holds nothing that the other accepts.
- **A contract keeps what the requests' moves turn up for it,** and its first choice too. Where losses
  differ, that can put it ahead of a short equal. It did by over 3 trees on 4 of 3,000 crowded farms
  that lose 2% to 12% a year.

Rounding usually leaves an alike order within a tree or two of its share of each choice.

- **Without losses,** it's at most one tree for each of the order's choices, plus one. So an order with
  one substitute is within 3 trees.
- **With losses,** it can be one tree more. Each order also rounds away a fraction of a survivor,
  which isn't counted in the shares, and in a very large group those fractions add up. The worst seen
  was 10 trees among 100 alike orders and 41 among 300, for one as large as all the rest together.
- **Where losses differ,** an even mix can take a few more trees than an uneven one, so it can cost
  an alike order or a later one a tree. A sale is never allowed to cost a contract that tree. So if
  requests move alike contracts apart, and the planner finds no even mix that keeps their numbers, they
  stay uneven. Its search isn't exhaustive. That was seen on 1 of 100,000 crowded farms, by 18 trees.

When all the counts have the same losses, only rounding is lost. When losses differ, the plan is a
good one but may not be the best, so it can forecast a shortage that a cleverer plan would shrink.
A test compares 600 random farms that lose 2% to 12% a year with a linear program. It asks how many
more trees the orders of any one priority could get, while those ahead keep theirs. That's under 1
tree on half of the farms, under 3 on nine in ten, and at worst about 100, or 1.6% of the harvest.
Other farms can be somewhat worse. On one farm in twelve, some contract has ten or more substitutes
that a cleverer plan would spare it. Equal orders that aren't alike can also get uneven shares of trees
that are the short one's substitutes.

A farm with 500 counts and 200 orders takes about 0.1 s. One with 3,000 counts and 1,000 orders that
far outrun its trees takes about 4 s, or 12 s if every customer has a different standing. Planning it again
around its tags takes from 0.5 s to 7 s, depending on how many contracts are new.

## The library

`harvest.plan(farm, requests)` returns a `Plan`, or fails with a `problems.Problem` if the records
have a mistake. `Report(plan)` arranges it as tagging lists and a forecast. The input's types are in
[src/farm.stet](src/farm.stet). The library uses no files, clock or network.

A report's `sheet()` returns its tags, and `harvest.plan(farm, requests, sheet)` plans around them. That
plan's report has the `changes`.

To put a customer on hold, build their `Customer` with `on_hold: true`. In the report, each of their
requests then has `on_hold` set.

```stet
import ./farm { Choice, Count, Customer, Farm, Field, Order }
import ./harvest

fn firs(id: farm.Name, year: farm.Year, trees: farm.Trees, height: farm.Height) -> Order {
  wanted = Choice { species: "fir", min_height: height, max_height: height, grades: [:no_1] }
  Order { id, customer: "Ann", year, trees, accepts: [wanted] }
}

fn main() {
  six_footers = Count {
    field: "Hill", species: "fir", height: 6, grade: :no_1, trees: 150, growth: 1, loss_percent: 10,
  }
  hill_farm = Farm {
    year: 2027,
    species: ["fir"],
    fields: [Field { name: "Hill" }],
    counts: [six_footers],
    customers: [Customer { name: "Ann", standing: 1 }],
    contracts: [firs("later", 2029, 81, 8)],
  }

  // It takes 100 trees to leave 81 in two years, so only 50 can be sold now.
  plan = harvest.plan(hill_farm, [firs("now", 2027, 70, 6)])
  Console.print("{plan.expected}")  // [81, 50]
}
```

## What's proved, and what's tested

These are **proved** of every plan that `harvest.plan` returns:

- No tree is assigned twice. Each count's tagged and untagged trees add up to the count, all in whole
  numbers, and each tag is for one order, which has one year.
- No request creates or deepens a shortage. Every contract can expect at least as many trees as this
  planner gives it with no requests.
- Requests don't move a contract off its first choice. It can expect as many trees of that choice as
  this planner gives it with no requests, less one at most.
- Nobody is passed over. This is about trees that the order itself accepts, and not about what moving
  other orders might free.
  - A short contract couldn't get one more tree from the untagged trees and all the requests' trees
    together.
  - A short request that isn't on hold couldn't get one more from the untagged trees and those newly
    tagged for requests with a later year or, in the same year, a worse standing.
  - In a plan with no requests, the same holds among the contracts.
- A request on hold is given no new trees. In a fresh plan it has none. It can still keep its old tags.
- An old tag stays if its order is listed, accepts those trees and has no whole survivor to spare, and
  the field isn't cut-your-own. The one exception is that a request can lose trees to contracts. None of
  that count's trees is then left untagged, and no request has more of them than before.
- Buyers get only a species, height and grade that they accept, as the trees will be in their year.
  A tag names the best of the buyer's choices that its trees meet.
- Nothing in a cut-your-own field is tagged.
- An order is forecast to get the whole survivors among its tagged trees, up to what it ordered. A
  tree's chance of surviving is never rounded up.

Two of those rules, that nobody is passed over and that a request only loses tags to contracts, are
checked on every call. The planner moves trees until they hold.

The two rules that protect contracts from requests compare plans of the same counts, with the same old
tags. They don't say that a contract gets all that any plan could give it, or reach from one plan to
the next:

- **Keep a plan's tags once you've sold from it.** Where losses differ, a fresh plan for what's left can
  come out shorter. It's usually by a few trees, but the worst seen was 122 of about 20,000.
- **If a new contract is short, try planning afresh.** A request may have moved an older contract onto
  the trees that the new one needs, and a contract's tags don't come off for another.

These are **proved** of the `Report` made from such a plan:

- Each count is in its own field's tagging list and in no other. It has one line for each of its tags,
  with that tag's order, customer, year and trees, marked as a substitute unless it's the first choice.
- No two counts in a tagging list have the same species, height and grade, and no two lists are for
  the same field. Names are compared exactly.
- Each contract is in the forecast once, under its year, and each request is listed once. Their numbers
  are the plan's, and a year's shortage is the sum of its contracts'. Just the requests of customers on
  hold are marked as on hold.
- For each count and order, the old tags plus the changes are exactly the plan's tags.

The rest is **only tested**, mostly on random farms. They have no old tags, unless the line is about
those:

- That sound records get a plan, in reasonable time, and that mistakes are refused. The proofs say
  nothing of a call that fails, stops or never ends.
- That other orders are moved to make room. Without losses, contracts are checked to get all that any
  plan could give them. With losses, each year and standing is compared with a linear program, though
  requests are only compared that way where no order has substitutes.
- That equals get fair shares. Without losses or substitutes, the shares are compared with dealing out
  one tree at a time. With losses of up to 20%, identical orders are checked to be within five trees.
- That no equal holds a short order's first choice as a substitute, or with a larger fraction, with any
  losses, old tags and holds. Rounding can leave an equal a tree or two above an even share, and where
  there are losses, with one such tree as a substitute.
- That no request has a substitute while a contract could leave its first choice for untagged trees,
  with or without old tags.
- That alike orders get the same mix, within the limits above, and that an odd tree goes to the first
  listed. The proved rules hold of the plan after it's been evened out.
- That a request doesn't move an earlier request to a substitute, or a contract from one substitute to
  a worse one. With equal losses, not one tree moves. Where they differ, at most one does on small
  farms with few alike orders, but nothing limits what rounding could add up to on others.
- That nobody has a needless substitute. Without losses, a linear program checks that no order could
  have a better choice, even by moving later contracts to their substitutes.
- That no tree is tagged needlessly, or left standing when a buyer has a substitute for it. NOTES.md
  gives one rare exception to each.
- That planning again from a plan's own tags changes none.
- Which spare trees come off, that the order keeps the rest, and the reason that's shown for a removal.
- That a contract only takes tagged trees that it needs, and from the right requests. With equal losses,
  that's compared with taking one tree at a time. With any losses, it's checked that the contract
  couldn't do as well with trees that are untagged or newly sold.
- That kept trees count toward shares and mixes.
- That a hold costs nobody else anything. If the requests on hold have no tags, every other order is
  checked to get exactly the trees that it would with those requests deleted and the hold lifted. If they
  have tags and losses are equal, no other request loses more of its own than it would then. Where losses
  differ, one did on about 1 in 1,000 random farms, mostly with losses of 60% a year or more.
- Reading the input, the order of a count's lines and of the changes, and printing a report as tables
  or JSON.
- That the tags from `--print-tags` or `sheet()` are the plan's.

**Checked at run time:** the ranges of the numbers that come in, and the planner's own arithmetic and
indexes. An overflow or a bad index there would stop the program.
