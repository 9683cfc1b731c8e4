# Reviews

## 2027-01-09, at 1845503
I found two bugs, both in how classes take turns at a cap. Neither loses a held result or makes unequal formulas equal. I found none in the collector.

**What I tried,** from a separate project that imports the package:
- 90,000 runs of random algebra rules and constant folding, with and without caps, in pools with 0 to 299 nodes to spare. Every node was evaluated modulo a prime to check its class. `moved`, `lookup`, held costs, "saturated" and repeating a run were all right.
- The ticket's case 6 for 100 rounds, with caps from 1 to 10,000. It always reached 17, within 3 s.
- A right side a million operators deep, held costs on either side of 2^1024, an empty graph of capacity 0, and the extreme budgets and limits.
- Releasing programs with six other types of operator. All were released.
- The gaps that README.md and NOTES.md name, which are listed below.

In the inputs, capitals are variables. f costs 5, and the other operators cost 1 unless it says otherwise. Formulas are added in the order given.

### Bugs
**1. A class can be denied its turn at a cap forever, so a held result never gets cheaper.**
- Input: the capacity is 11, and b, c, h, k, v and w cost 9. Hold f(b), f(a) and f(c), which cost 14, 6 and 14. Run these rules in this order, with a budget of 6, a limit of 100,000 and no patience:
  1. f(X) → g(X, X), with a cap of 1
  2. a → h(w, v)
  3. f(a) → w
  4. h(X, Y) → k(Y)
- Right answer: f(a) becomes g(a, a), and costs 3. The capped rule has three matches, each in a class of its own. The ticket says that those over the cap "wait for a later round", and README.md and NOTES.md say that the classes take turns. NOTES.md only lets a match go on waiting if its own class has more than the cap to do, and this class has one match.
- What it did: it stopped at the limit, after 50,000 collections. f(a) still costs 6, and the graph has no g(a, a). If f(a) is added first or last instead, it costs 3 within three rounds. Without the cap it takes one.

**2. After a collection, one class gets a second turn before the others have had their first.**
- Input: the capacity is 16. Add ten different leaves without holding them. Then hold f(a), f(b) and f(c). Run f(X) → f(s(X)) with a cap of 1, a budget of 12 and a limit of 3.
- Right answer: each held class has had one turn, and has 2 nodes. NOTES.md says that a round starts "after the one where the cap last ran out in this run". The one collection removes only the ten leaves, and without them that's the answer.
- What it did: the classes have 1, 2 and 3 nodes. f(c)'s class took rounds 1 and 2, and f(a)'s had no turn.

### For the owner to decide
README.md or NOTES.md admits each of these, but they could hurt a user.

1. **Should a search take minutes to list 100,000 matches?** Add x(i) * 0 for 100,000 different leaves, and the sum of two of those products. Run X * 0 → 0 and the demo's X * Y + X * Z → X * (Y + Z), with a limit of 2. That takes 139 s and ends with 300,002 nodes. It's quadratic: 10,000 products take 1.7 s, and 20,000 take 6.4 s.
2. **Should the matches within one class take turns too?** The capacity is 8, b and c cost 9, and x costs 0. Merge f(b, x), f(c, x) and f(a, x), and hold the class. Run f(X, Y) → g(X, X) with a cap of 1 and a budget of 7. After 1,000 rounds it still costs 6, and without the cap it costs 3. It can also happen in a pool that never fills, if another rule keeps adding to the class's matches.
3. **Should turns carry over from one run to the next?** Hold f(a), f(b) and f(c), and take f(X) → f(s(X)) with a cap of 1. One run of 99 rounds leaves 34 nodes in each class. 99 runs of one round leave 1, 1 and 100. So a caller who looks at the graph between rounds may never get the older classes rewritten. NOTES.md says "in this run", but README.md only says that the classes take turns.
4. **Should a run say that it's stalled while matches wait?** b and c cost 9. Hold f(a), f(b) and f(c), and run f(X) → g(X, X) with a cap of 1 and a patience of 2. It's stalled in round 2, and f(a) still costs 6. Without the cap it costs 3. Nothing in the answer says that a match was waiting.
5. **Should a cap limit a round's time?** One class has x(i) * x(i) for 30,000 leaves, and the graph has that class's sum with itself. X * X + Y * Y → 0 with a cap of 1,000 takes 50 s to say that it's saturated in round 2.

The owner has already settled these, and they still act as NOTES.md says:
- Releasing another graph's Handle silently released this graph's only result, and the next collection kept nothing.
- Ties made `min_budget()` 2,000 where 1,001 nodes would do.
- After ten runners-up that didn't fit, a budget of 1,000 kept 1 node, though a runner-up of 101 nodes would have fit.
- 100,000 formulas that were chosen to collide took 11 s to add.
- One held result that costs 2^1024 or more stops a run at its first collection.

## 2027-01-09, at 2a66a25
I found one more bug, which is a search that takes exponential time on a tiny graph. I found no wrong answer, panic or lost result. The code hasn't changed since the review above, so its two bugs and its questions are still open.

**What I tried,** from separate projects that import the package:
- 118,000 random collections, against a model in Python that follows NOTES.md. They kept exactly the same nodes, and gave the same counts and `min_budget()`. Costs were all 0, all 1, small, near 2^64 or, in 1,600 of them, near 2^1024. I left out the ties that NOTES.md leaves open.
- The ticket's promise about runs with no cap, against the package at 07c59f4, before caps. 20,000 random runs, of which 2,887 collected, gave the same graphs and answers. Three large runs took under 1% more instructions, and I could measure no difference in time.
- A library on top of this one, built as JavaScript, WebAssembly and a Python wheel. All three gave the same answers for 15 capped runs, with costs up to and past 2^1024. It could be released for JavaScript, for Python and as a package.
- A left side a million operators deep, code that answers with as deep a pattern, a rule with 200,000 variables, a million runners-up that don't fit, and 20 million holds and releases. All were right, and none was slow.
- Changing one argument and comparing times, which found the bug and the first two questions below.

In the inputs, capitals are variables, every operator costs 1, and the capacity is the default unless it's given.

### Bugs
**1. A rule that has no match can take minutes on a graph of about 100 nodes.**
- Input: hold vec(a1 + b1, …, a31 + b31, z), which has 95 nodes. Run these rules, with a budget of 1,000 and a limit of 100. The last is the usual rule for vectorizing a sum.
  1. X + Y → Y + X
  2. (X + Y) + Z → X + (Y + Z)
  3. vec(A1 + B1, …, A32 + B32) → vadd(vec(A1, …, A32), vec(B1, …, B32))
- Right answer: it's saturated in round 2 with 126 nodes, well within a second. The third rule can't match, since z isn't a sum. If z is the first operand and not the last, the run gives that answer in under 1 ms.
- What it did: it gave that answer after 127 s, and took as long with a cap of 1 on the third rule. A `search` for that left side then took 125 s to list nothing.
- Eight operands are enough. Take vec of seven sums and then z, where each sum has five leaves of its own, nested to the left. That's 65 nodes. With the same rules for eight operands, I stopped it after 9 minutes. With z first, it's saturated in 10 ms, with 1,297 nodes.
- README.md warns that a pattern with several operators "can take much longer than its matches do to list", and question 1 above has a quadratic case in a huge class. I count this one as a bug since the graph is tiny, the rule is an ordinary one, and no cap, capacity or limit cuts the search short.

### For the owner to decide
1. **Should a rule's code have a quick way to ask about a class?** Without one, two ordinary kinds of rule take quadratic time.
   - README.md's own `fold`, which callers will copy, reads a whole class for each match. Hold x(i) * 0 + x(i) for 100,000 different leaves. Run X * 0 → 0 and that rule for X + Y. It takes 54 s, and 0.1 s without `fold`.
   - Code that looks at costs has to call `cheapest()` for each match, which prices the whole graph. A rule that swaps X + Y if X costs more takes 181 s for one round on a sum of 50,000 leaves, and 4 s on one of 10,000.
2. **Should README.md warn against a budget that's close to the capacity?** The capacity is 100,000. Hold a sum of 40,000 different leaves, nested to the left, and run X + Y → Y + X for one round. A budget of 80,000 takes 0.05 s, and one of 99,990 takes 70 s and 2,000 collections. Both end with 99,998 nodes. With 99,999 I stopped it after 5 minutes. This follows from the settled rules, but nothing tells a user to leave room.
3. **Does putting back a saved copy count as using another graph?** Add a and b, and copy the graph. Hold a, put the copy back, and hold b. The first handle now gives b's class, with no failure. NOTES.md makes another graph's Handle the caller's mistake, but someone who undoes a step this way may think of it as the same graph, where rule 7 holds.
