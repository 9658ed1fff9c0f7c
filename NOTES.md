# Notes

## Rules that must always hold
1. No tree is promised twice. Each goes to one order, in one year.
2. Every count of trees is whole.
3. An uncommitted sale, tagged or not, never creates or deepens a forecast shortage on a signed
   contract.
4. A buyer gets only a species, height and grade that they accept, as the tree will be in the year
   when it's cut.
5. Nothing in a cut-your-own field is tagged for an order.
6. The forecast never counts on more trees than should survive, and nobody is promised more than
   they ordered.
7. No order is short of a tree that it could have from untagged trees and those of later orders, by
   contract or request, year and standing. The exceptions are rule 3, since a request never causes one
   contract to give trees up to another, rule 10 and rule 13.
8. A line on a tagging list can mean only one count. So two counts with the same field, species,
   height and grade are refused, whatever their trees, growth and losses, in any kind of field.
9. Alike orders get the same mix of first choice and substitutes, apart from rounding. They share the
   expected survivors of each choice in proportion to what they ordered, in the finished plan. Orders
   are alike if they're all contracts or all requests, with the same year, standing and choices in the
   same order, whatever their sizes and the order of a choice's grades. The exceptions are rule 3, since
   evening out never costs a contract a tree that it would have with no requests, rule 10 and rule 13.
   Kept trees count toward the mix.
10. A tag that's on the trees comes off only for one of five reasons, applied in turn: `no order`,
    `cut-your-own`, `not accepted`, `spare` and `for a contract`. README.md gives them in full. Only a
    request's tag comes off for a contract, and its trees then go to a contract.
11. The old tags plus the changes are exactly the new plan.
12. Planning again from a plan's own tags, with nothing else changed, changes no tag.
13. A request whose customer is on hold is given no trees, and doesn't shrink another buyer's share.
    Everyone else is served as if it weren't listed. The exception is rule 10: a hold takes no tags
    off, so it keeps those that are on the trees already. It gives way to a contract before any other
    request does, whatever its year and standing.
14. A customer's signed contracts are served and shown as usual while they're on hold.
15. Apart from rounding and kept tags, no short order's first choice is held by an equal as a
    substitute, or by one with a larger fraction of its order. Equals are all contracts or all
    requests, with the same year and standing. The exception is a contract that's only ahead by what
    the requests' moves gained it. It keeps that gain and its first choice too, and the short equal has
    no fewer trees than with no requests.
16. Apart from rounding and kept tags, no request has a substitute while a contract holds its first
    choice and untagged trees would serve that contract as well.

## Other rules
- The trees that a plan reserved still meet its forecast after the sales. A new plan that isn't given
  those tags may come out shorter, where losses differ.
- Where losses differ, a good plan is enough. A cleverer one might find more trees for a short
  contract, even among those that a request was sold.
- When the signed contracts can't all be met, the nearest year is served first, since there's still
  time to plant or buy for a later one, and then the better standing.
- Standing is a strict order, and not a weight. A better standing is filled before a worse one gets
  any of the same trees.
- An order that has a substitute has no first claim on better trees that turn up later. Where losses
  differ, making room for a request can open up trees that a contract or a better standing would have
  preferred. The request keeps them, unless the other order is short.
- A contract never draws on a cut-your-own field, even if it's short.
- A tree's grade doesn't change as it grows, so a young tree is counted at the grade that it's
  expected to make.
- The library's modules are imported by path within this project. Other Stet projects can't add it as
  a package.
- A contract may be for this year. A request may be for a later year, and is served after this year's.
- An order for a past year is refused, and so is one with no choices, no grades or reversed heights.
- Names match exactly, spaces included, so "fir" and "fir " are two species. A species, field or
  customer that isn't listed is refused, and so is a name or an order's id that's used twice, or a JSON
  member that isn't known.
- Growth is the same each year, and losses compound. This year's harvest has no losses.
- An order's chances of survival are added up over all its tags, and then rounded down once. Trees
  that don't add up to one more survivor aren't newly tagged, even for a contract that's short.
- A buyer who accepts a grade isn't assumed to accept a better one.
- An order may be filled in part.
- A contract is moved to a substitute if that saves another contract. If there's a choice of whom to
  move, it's the later year, and then the worse standing.
- A request can move only an order of its own priority to a substitute. Rounding for losses may shift
  an odd tree between choices at each move, but requests never cost a contract more than one tree of
  its first choice in all. Sooner than lose a second, it keeps a fraction of a survivor more than it
  needs.
- A later request can cost an earlier one a tree, if its moves let a short order that's ahead of both
  make a survivor with that tree, or leave alike orders that need it for an even mix.
- An order can lose trees to a short equal whose first choice they are, even if it only has them
  because it was moved to make room for another. The worst choice is handed over first, then the
  largest fraction's, and then the last listed's.
- An order's fraction, in rule 15, is the trees that it can expect over the trees ordered.
- Among equals, an odd tree goes to the order that's listed first.
- Alike orders' shares of each choice are rounded down, and the odd trees go to the first listed,
  whatever their sizes. Their last choice makes up their numbers. Those numbers are only shared again
  if one is over two trees from its share.
- Where losses differ, an even mix can take a few more trees. Untagged ones are used first. If an order
  is over three trees from its share, so are those of later orders, starting from the last. Failing
  that, the alike order that's best off goes a tree short.
- Orders that aren't alike needn't have even substitutes.
- Within one choice, the hardiest trees are used first, and then the lowest grade. After that, this
  year's orders take the tallest, and later ones the shortest.
- A run of moves that gains only a few trees each time is stopped after 100,000 of them. That takes
  counts of over 100,000 trees, and very uneven losses. It can leave a buyer with a needless
  substitute, or leave a contract far shorter than it need be while requests are filled.
- A tagging list gives heights as they are this year.
- Every tag in a file counts toward "more tags than trees", even one that would come off. A tag for no
  trees is allowed, and is no change.
- If one more of a tag's trees would leave its order short, spare trees still come off its other tags.
- A tag stays on trees that have no chance of lasting until the order's year. They count for nothing
  in the forecast.
- If several of a request's own tags would help a contract as much, it gives up the worst choice
  first, unless that would take more tags off.
- The fraction of an order that's tagged is the trees tagged over the trees ordered, and isn't counted
  in survivors.
- Where losses differ, the planner can miss a way for a contract to use a held request's tagged trees,
  and take another request's.
- A request on hold gets nothing in place of tags that it loses to a contract, not even its own spare
  trees.
- Other trees do as well for a contract if they're of the same choice or a better one, even if it
  needs many more of them, and even if a new request would have had them.
- A removal is `for a contract` only if the order ends up with fewer of those trees than it had once
  the spare ones were off.
- `--print-tags` prints the same with or without `--json`. With `--tagged`, it prints the new plan's
  tags, and not the changes.
