# Reviews

## 2027-01-09, at 6ac5a13

I ran the built command on about 90,000 random farms, afresh and then around their tags after orders,
counts and holds had changed. A separate checker looked for uneven shares, needless substitutes, the
wrong request giving way, holds that cost others, and tags that change when nothing else has. I also
tried odd JSON, a tags file that's empty, cut short or piped in, a full disk, and very large counts.
Nothing panicked, and every bad input was refused. I found one bug.

### Bug: of two equal contracts, one gets 95% of the trees that both want first

Plan this farm with no requests:

```json
{"year": 2027, "species": ["fir", "pine"], "fields": [{"name": "Hill"}],
 "counts": [
  {"field": "Hill", "species": "fir", "height": 6, "grade": "no_1", "trees": 1000, "growth": 1, "loss_percent": 5},
  {"field": "Hill", "species": "pine", "height": 6, "grade": "no_1", "trees": 1000, "growth": 1, "loss_percent": 8}],
 "customers": [{"name": "Ann", "standing": 1}, {"name": "Bob", "standing": 1}, {"name": "Cy", "standing": 1}],
 "contracts": [
  {"id": "A", "customer": "Ann", "year": 2027, "trees": 1000, "accepts": [
   {"species": "fir", "min_height": 6, "max_height": 8, "grades": ["no_1"]},
   {"species": "pine", "min_height": 6, "max_height": 8, "grades": ["no_1"]}]},
  {"id": "B", "customer": "Bob", "year": 2028, "trees": 900, "accepts": [
   {"species": "fir", "min_height": 6, "max_height": 8, "grades": ["no_1"]},
   {"species": "pine", "min_height": 6, "max_height": 8, "grades": ["no_1"]}]},
  {"id": "C", "customer": "Cy", "year": 2028, "trees": 900, "accepts": [
   {"species": "fir", "min_height": 6, "max_height": 8, "grades": ["no_1"]}]}]}
```

**The right answer.** B and C have the same year, standing, size and first choice. By README.md,
"orders with the same priority that compete for trees get the same fraction of what they ordered". So
once A is moved to pines, they share the firs, and each expects about 475. README.md excuses uneven
shares only at "losses as extreme as 50% a year".

**What it did.** It gave A 980 pines and 20 firs, B 928 firs and 20 pines, and C 52 firs. So **B expects
all 900 and C expects 49**, with no warning. It's the same if C is listed first, or if the pines lose
6%. If both counts lose 5%, B and C still expect 900 and 49, but A keeps 948 firs and B has only pines,
which an owner might want.

On about 40 of 32,000 farms that lose 2% to 12% a year, a contract held over four trees too many of an
equal's first choice, which was also its own. The worst was about 850.

### For the owner to decide

I saw each of these. README.md or NOTES.md allows the first six.

1. **A customer on hold keeps their tagged trees.** Of 100 firs, 80 are tagged for Ann, who goes on
   hold. With `--tagged`, Bob asks for 100 and gets 20, and the tagging list still has 80 to cut for
   Ann, with no mark there. The ticket says that a hold "doesn't shrink another buyer's share". This is
   the first question in NOTES.md.
2. **Where losses differ, a held request can keep its tags while a paying one loses some.** On one farm
   with 90% losses, a paying request lost 43 tags to a contract. With the held request deleted, it lost
   none.
3. **A tagged request can leave a contract that's signed later with nothing.** There are 100 six-foot
   and 100 seven-foot firs. Contract C-1 takes 100 of either, and a request for the 100 tall ones moves
   it to the short ones. After tagging, C-2 is signed for 100 six-footers. With `--tagged` it gets none,
   and the request keeps all 100. Had there been no request, or in a fresh plan, both contracts are full.
4. **After the sales, a fresh plan can show a shortage that the first plan didn't.** I took the sold
   trees off the counts of 40,000 farms that lose 2% to 12%, and planned again without tags. The
   contracts came out shorter on 524, by over 10 trees on 7, and at worst by 122 of about 20,000.
   README.md said "a few trees", which I've corrected. On a cut-down copy of the worst farm, keeping the
   tags avoided it.
5. **Losing one tagged tree stops all planning around tags.** If a count with 100 tags is recounted at
   99, the file is refused, and the grower has to choose by hand who loses the tree.
6. **A stray space makes another field.** With "Hill" and "Hill " both listed, a count that's entered
   under each is sold twice, on two lists that look almost the same.
7. **A second choice beats an equal's third choice outright.** There are only 100 pines. Ann asks for
   100 firs or else pines, and Bob for 100 firs, or spruces, or else pines. With the same standing, Ann
   gets 100 and Bob none. README.md only says that first choices come before substitutes.
8. **Huge counts with extreme losses can take minutes.** One farm with 150 counts of up to 400 million
   trees, 150 orders and losses of up to 100% took over 5 minutes. No real farm is like that. With up to
   300 counts of 20,000 trees, the slowest of 1,500 farms took 1 s.

I didn't reproduce the shortage that NOTES.md says can follow from stopping after 100,000 moves.
