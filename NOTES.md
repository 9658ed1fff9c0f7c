# Notes

README.md explains the words "equals", "alike" and "survivors", and gives the limits of these rules.

## Rules that must always hold
1. No tree is promised twice. Each goes to one order, in one year.
2. Every count of trees is whole.
3. An uncommitted sale, tagged or not, never creates or deepens a forecast shortage on a signed
   contract.
4. A buyer gets only a species, height and grade that they accept, as the tree will be in the year
   when it's cut.
5. Nothing in a cut-your-own field is tagged for an order, even for a contract that's short.
6. The forecast never counts on more trees than should survive, and nobody is promised more than
   they ordered.
7. No order is short of a tree that it could have from untagged trees and those of later orders, by
   contract or request, year and standing. So standing is a strict order, and not a weight. The
   exceptions are rule 3, since a request never causes one contract to give trees up to another, rule 10
   and rule 13.
8. A line on a tagging list can mean only one count. So two counts with the same field, species,
   height and grade are refused, whatever their trees, growth and losses, in any kind of field.
9. Alike orders get the same mix of first choice and substitutes, apart from rounding. They share the
   survivors of each choice in proportion to what they ordered, in the finished plan. They're alike
   whatever their sizes and the order of a choice's grades. The exceptions are rule 3, since evening out
   never costs a contract a tree that it would have with no requests, rule 10 and rule 13.
10. A tag that's on the trees comes off only for one of the five reasons in README.md. Only a request's
    tag comes off for a contract, and its trees then go to a contract. Kept trees count toward an order's
    number, its share among equals and its mix.
11. The old tags plus the changes are exactly the new plan.
12. Planning again from a plan's own tags, with nothing else changed, changes no tag.
13. A request whose customer is on hold is given no trees, and doesn't shrink another buyer's share.
    Everyone else is served as if it weren't listed. The exception is rule 10, so it keeps the tags that
    it has. It gives way to a contract before any other request does, whatever its year and standing,
    and gets nothing in their place, not even its own spare trees.
14. A customer's signed contracts are served and shown as usual while they're on hold.
15. Apart from rounding and kept tags, no short order's first choice is held by an equal as a
    substitute, or by one with a larger fraction of its order. That fraction is its survivors over the
    trees ordered. The exception is a contract that's only ahead by what the requests' moves gained it.
    It keeps that gain and its first choice too, and the short equal has no fewer trees than with no
    requests.
16. Apart from rounding and kept tags, no request has a substitute while a contract holds its first
    choice and untagged trees would serve that contract as well.

## Other rules

### The input
- Names match exactly, spaces included. A species, field or customer that isn't listed is refused, and
  so is a name or an order's id that's used twice, or a JSON member that isn't known.
- A contract may be for this year, and a request for a later one. An order for a past year is refused,
  and so is one with no choices, no grades or reversed heights, even if it's on hold.
- A buyer who accepts a grade isn't assumed to accept a better one.
- A tags file is refused if its year isn't the farm's, if a tag's count isn't listed, if it has the same
  count and order twice, or if a count has more tags than trees. Even a tag that would come off counts
  toward that. A tag for no trees is allowed, and is no change. `--tagged` may be given only once.

### Growth and losses
- Growth is the same each year, and losses compound. This year's harvest has no losses. A tree's grade
  doesn't change, so a young tree is counted at the grade that it's expected to make.
- An order's chances of survival are added up over all its tags, and then rounded down once. Trees that
  don't add up to one more survivor aren't newly tagged, even for a contract that's short. An old tag
  stays even on trees that can't last until the order's year.

### Sharing
- Within one choice, the hardiest trees are used first, and then the lowest grade. After that, this
  year's orders take the tallest, and later ones the shortest.
- Among equals, an odd tree goes to the first listed. Alike orders' shares of each choice are rounded
  down in the same way, whatever their sizes, and their last choice makes up their numbers. Those numbers
  are only shared again if one is over two trees from its share.
- Where losses differ, an even mix takes any extra trees from the untagged ones. If an order is over
  three trees from its share, it also takes those of later orders, starting from the last. Failing that,
  the alike order that's best off goes a tree short.
- A contract is moved to a substitute if that saves another contract, starting with the later year and
  then the worse standing. A request can move only an equal to a substitute. Rounding for losses may
  shift an odd tree at each move, but sooner than let requests cost it a second tree of its first choice,
  a contract keeps a fraction of a survivor more than it needs.
- Substitutes are taken back wherever moving other orders makes room for a better choice, before any
  later request is served. If a later request's moves then open up better trees, that request keeps them,
  unless an earlier order is short of them.
- An order that's moved loses no trees by it, with two exceptions. A later request can cost an earlier
  one a tree, if its moves let a short order that's ahead of both make a survivor with it, or leave alike
  orders that need it for an even mix. And an order hands a short equal its first choice under rule 15,
  even if it was only moved there to make room. The worst choice is handed over first, then the largest
  fraction's, and then the last listed's.
- The search stops after a run of 100,000 moves that each gain only a few trees.

### Taking tags off
- Spare trees come off while the order stays full, from the worst choice first, and then from the tag
  listed last. If one tag can't spare another tree, its other tags still may.
- Around old tags, each contract gets as many trees as it would with no requests, and apart from rounding
  as good a choice. Other trees do as well as a request's if they're of the same choice or a better one,
  even if it needs many more of them, and even if a new request would have had them.
- Only the requests whose trees help a contract give way. Among equals, each tree comes from the one with
  the most trees tagged for each tree ordered, and on a tie the last listed. A request gives up its worst
  choice first, unless that would take more tags off.
- A removal for two reasons shows the later. It's `for a contract` only if the order ends up with fewer
  of those trees than it had once the spare ones were off.

### The output
- A tagging list gives heights as they are this year.
- With `--json`, a request on hold ends in `"on_hold": true`. With `--tagged` too, there's a list of
  `changes`, in which `why` is null for an addition.
- `--print-tags` prints the same with or without `--json`. It has the `year`, and a list of `tags` that
  each have a `field`, `species`, `height`, `grade`, `order` and number of `trees`.
