# Notes

## Open questions about the spec
- **Who goes short when the signed contracts can't all be met?** The spec doesn't say. The nearest
  year is served first, since there's still time to plant or buy for a later one, and then the
  better standing.
- **Is standing a strict order, or a weight?** It's taken as strict: a better standing is filled
  before a worse one gets any of the same trees.
- **May a contract draw on a cut-your-own field?** It's taken as never, even if the contract is short.
- **Does a tree's grade change as it grows?** It's taken as fixed, so a young tree should be counted
  at the grade that it's expected to make.

## Rules that must always hold
1. No tree is promised twice. Each goes to one order, in one year.
2. Every count of trees is whole.
3. An uncommitted sale never creates or deepens a forecast shortage on a signed contract.
4. A buyer gets only a species, height and grade that they accept, as the tree will be in the year
   when it's cut.
5. Nothing in a cut-your-own field is tagged for an order.
6. The forecast never counts on more trees than should survive, and nobody is promised more than
   they ordered.
