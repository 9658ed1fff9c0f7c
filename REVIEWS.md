# Reviews

## 2027-01-09, at 6ac5a13

I ran the built command on about 90,000 random farms, afresh and then around their tags after orders,
counts and holds had changed. A separate checker looked for uneven shares, needless substitutes, the
wrong request giving way, holds that cost others, and tags that change when nothing else has. I also
tried odd JSON, a tags file that's empty, cut short or piped in, a full disk, and very large counts.
Nothing panicked, and every bad input was refused. I found one bug.

### Bug: of two equal contracts, one gets 95% of the trees that both want first

Plan this farm with no requests:

```json
{"year": 2027, "species": ["fir", "pine"], "fields": [{"name": "Hill"}],
 "counts": [
  {"field": "Hill", "species": "fir", "height": 6, "grade": "no_1", "trees": 1000, "growth": 1, "loss_percent": 5},
  {"field": "Hill", "species": "pine", "height": 6, "grade": "no_1", "trees": 1000, "growth": 1, "loss_percent": 8}],
 "customers": [{"name": "Ann", "standing": 1}, {"name": "Bob", "standing": 1}, {"name": "Cy", "standing": 1}],
 "contracts": [
  {"id": "A", "customer": "Ann", "year": 2027, "trees": 1000, "accepts": [
   {"species": "fir", "min_height": 6, "max_height": 8, "grades": ["no_1"]},
   {"species": "pine", "min_height": 6, "max_height": 8, "grades": ["no_1"]}]},
  {"id": "B", "customer": "Bob", "year": 2028, "trees": 900, "accepts": [
   {"species": "fir", "min_height": 6, "max_height": 8, "grades": ["no_1"]},
   {"species": "pine", "min_height": 6, "max_height": 8, "grades": ["no_1"]}]},
  {"id": "C", "customer": "Cy", "year": 2028, "trees": 900, "accepts": [
   {"species": "fir", "min_height": 6, "max_height": 8, "grades": ["no_1"]}]}]}
```

**The right answer.** B and C have the same year, standing, size and first choice. By README.md,
"orders with the same priority that compete for trees get the same fraction of what they ordered". So
once A is moved to pines, they share the firs, and each expects about 475. README.md excuses uneven
shares only at "losses as extreme as 50% a year".

**What it did.** It gave A 980 pines and 20 firs, B 928 firs and 20 pines, and C 52 firs. So **B expects
all 900 and C expects 49**, with no warning. It's the same if C is listed first, or if the pines lose
6%. If both counts lose 5%, B and C still expect 900 and 49, but A keeps 948 firs and B has only pines,
which an owner might want.

On about 40 of 32,000 farms that lose 2% to 12% a year, a contract held over four trees too many of an
equal's first choice, which was also its own. The worst was about 850.

### For the owner to decide

I saw each of these. README.md or NOTES.md allows the first six.

1. **A customer on hold keeps their tagged trees.** Of 100 firs, 80 are tagged for Ann, who goes on
   hold. With `--tagged`, Bob asks for 100 and gets 20, and the tagging list still has 80 to cut for
   Ann, with no mark there. The ticket says that a hold "doesn't shrink another buyer's share". This is
   the first question in NOTES.md.
2. **Where losses differ, a held request can keep its tags while a paying one loses some.** On one farm
   with 90% losses, a paying request lost 43 tags to a contract. With the held request deleted, it lost
   none.
3. **A tagged request can leave a contract that's signed later with nothing.** There are 100 six-foot
   and 100 seven-foot firs. Contract C-1 takes 100 of either, and a request for the 100 tall ones moves
   it to the short ones. After tagging, C-2 is signed for 100 six-footers. With `--tagged` it gets none,
   and the request keeps all 100. Had there been no request, or in a fresh plan, both contracts are full.
4. **After the sales, a fresh plan can show a shortage that the first plan didn't.** I took the sold
   trees off the counts of 40,000 farms that lose 2% to 12%, and planned again without tags. The
   contracts came out shorter on 524, by over 10 trees on 7, and at worst by 122 of about 20,000.
   README.md said "a few trees", which I've corrected. On a cut-down copy of the worst farm, keeping the
   tags avoided it.
5. **Losing one tagged tree stops all planning around tags.** If a count with 100 tags is recounted at
   99, the file is refused, and the grower has to choose by hand who loses the tree.
6. **A stray space makes another field.** With "Hill" and "Hill " both listed, a count that's entered
   under each is sold twice, on two lists that look almost the same.
7. **A second choice beats an equal's third choice outright.** There are only 100 pines. Ann asks for
   100 firs or else pines, and Bob for 100 firs, or spruces, or else pines. With the same standing, Ann
   gets 100 and Bob none. README.md only says that first choices come before substitutes.
8. **Huge counts with extreme losses can take minutes.** One farm with 150 counts of up to 400 million
   trees, 150 orders and losses of up to 100% took over 5 minutes. No real farm is like that. With up to
   300 counts of 20,000 trees, the slowest of 1,500 farms took 1 s.

I didn't reproduce the shortage that NOTES.md says can follow from stopping after 100,000 moves.

## 2027-01-09, at 26ef45d

The last review looked mostly at farms whose losses differ, so I began with farms that have none or
equal ones. I ran the built command on about 400,000 random farms. They included tags written by hand,
and up to 60 orders of very unequal sizes. A separate checker followed chains of moves to look for
missed trees, needless substitutes, uneven shares and tags that came off needlessly. I also nudged
losses by up to 1%, dropped the last requests, and tried up to 4,000 orders (19 s at worst), names with
line breaks, escapes and wide letters, odd command lines, links and pipes. Nothing panicked, and
planning again from a plan's own tags never changed one. I found two bugs. The last review's bug is
still there.

### Bug: a request that gets nothing costs the best customer their first choice

The farm:

```json
{"year": 2027, "species": ["fir", "spruce"], "fields": [{"name": "Hill"}],
 "counts": [
  {"field": "Hill", "species": "fir", "height": 7, "grade": "no_1", "trees": 400, "growth": 1, "loss_percent": 4},
  {"field": "Hill", "species": "fir", "height": 6, "grade": "no_1", "trees": 900, "growth": 1, "loss_percent": 5},
  {"field": "Hill", "species": "spruce", "height": 6, "grade": "no_1", "trees": 100, "growth": 1, "loss_percent": 4}],
 "customers": [{"name": "Ann", "standing": 1}, {"name": "Bob", "standing": 1},
  {"name": "Cy", "standing": 2}, {"name": "Dee", "standing": 2}],
 "contracts": [
  {"id": "C", "customer": "Cy", "year": 2028, "trees": 476, "accepts": [
   {"species": "spruce", "min_height": 6, "max_height": 8, "grades": ["no_1"]},
   {"species": "fir", "min_height": 6, "max_height": 8, "grades": ["no_1"]}]}]}
```

The requests:

```json
[{"id": "A", "customer": "Ann", "year": 2027, "trees": 400, "accepts": [
  {"species": "fir", "min_height": 7, "max_height": 7, "grades": ["no_1"]},
  {"species": "fir", "min_height": 6, "max_height": 6, "grades": ["no_1"]}]},
 {"id": "B", "customer": "Bob", "year": 2027, "trees": 10, "accepts": [
  {"species": "spruce", "min_height": 6, "max_height": 8, "grades": ["no_1"]}]},
 {"id": "D", "customer": "Dee", "year": 2027, "trees": 400, "accepts": [
  {"species": "fir", "min_height": 7, "max_height": 7, "grades": ["no_1"]}]}]
```

**The right answer.** Ann gets all 400 seven-footers. The contract likes the six-footers just as well,
and there are plenty. Bob gets nothing either way, since the contract has the spruces. README.md says
that substitutes are "taken back wherever moving other orders makes room for a better choice, before any
later request is served". The program gives this answer if B is deleted, or if both firs lose 4%.

**What it did.** **Ann gets 4 seven-footers and 396 substitutes. Dee, whose standing is worse, gets the
other 396 seven-footers.** Bob gets nothing, and there's no warning. With D deleted, Ann still has 396
substitutes, which helps nobody, while 504 six-footers have no tag. So it isn't the exception in
NOTES.md, for trees that turn up while room is made for the later request.

### Bug: a buyer is short of their only choice, while an equal has those trees as a substitute

There are no losses or contracts. The farm:

```json
{"year": 2027, "species": ["fir", "pine", "spruce"], "fields": [{"name": "Hill"}],
 "counts": [
  {"field": "Hill", "species": "fir", "height": 6, "grade": "no_1", "trees": 100, "growth": 1, "loss_percent": 0},
  {"field": "Hill", "species": "pine", "height": 6, "grade": "no_1", "trees": 100, "growth": 1, "loss_percent": 0}],
 "customers": [{"name": "Ann", "standing": 1}, {"name": "Bob", "standing": 1}, {"name": "Cy", "standing": 1}]}
```

The requests:

```json
[{"id": "A", "customer": "Ann", "year": 2027, "trees": 100, "accepts": [
  {"species": "fir", "min_height": 6, "max_height": 8, "grades": ["no_1"]}]},
 {"id": "B", "customer": "Bob", "year": 2027, "trees": 100, "accepts": [
  {"species": "fir", "min_height": 6, "max_height": 8, "grades": ["no_1"]},
  {"species": "pine", "min_height": 6, "max_height": 8, "grades": ["no_1"]}]},
 {"id": "C", "customer": "Cy", "year": 2027, "trees": 100, "accepts": [
  {"species": "spruce", "min_height": 6, "max_height": 8, "grades": ["no_1"]},
  {"species": "fir", "min_height": 6, "max_height": 8, "grades": ["no_1"]}]}]
```

**The right answer.** Cy gets no firs while Ann is short of them. README.md says that equals "all get
their first choices before any gets a substitute". So with Bob on pines, Ann gets the 100 firs. The
program gives her all 100 if B is deleted, if B asks only for pines, or if C is deleted.

**What it did.** It gave Bob 100 pines, **Ann 50 firs, and Cy the other 50 as a substitute**. So Bob's
wish for firs, of which he gets none, moves half of Ann's order to Cy. It's the same however the three
are listed, and if they're signed contracts. An owner might like 50 each, but then Cy should get 50
without Bob too, where he gets none.

### For the owner to decide

I saw each of these.

1. **With two `--tagged` files, the first is ignored without a word.** If two crews each keep a file,
   the first crew's trees count as untagged. They can be given to other orders, and the changes don't
   say to take the old tags off.
2. **Many small orders can cost a large equal far more than a tree.** There are 700 firs. One buyer asks
   for 1,000 of 6 to 7 feet, and 200 with the same standing ask for one each, of 6 to 8 feet. The large
   order gets 500, where its share is 583, and every small one is filled. If it asks for 6 to 8 feet
   too, it gets 584. README.md says only "apart from rounding" of orders that aren't alike.
3. **A contract can lose all of its first choice to gain another a few trees.** There are 200 seven-foot
   firs that lose 4%, and 300 six-footers that lose 8%. This year's contract wants the 200 tall ones, or
   else short ones. Next year's wants 300 of either. The first is given 200 substitutes, so that the
   second expects 284 in place of 276. NOTES.md allows that, and sets no limit.

I didn't try the library from a caller of my own, or the stop after 100,000 moves.
