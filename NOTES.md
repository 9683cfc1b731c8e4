# Notes

## Open questions
- Is the exception in rule 17 acceptable? If a great many sums each have two large classes, finding their common factors is as hard as finding a graph's triangles, for which no linear method is known.

## Rules that must always hold
1. The cheapest cost of every result that I hold is exactly the same after a collection, also when it's more than an Int holds.
2. Handles that were equal stay equal, and a collection never merges unequal ones.
3. Every class that survives can produce a finite formula, and has only nodes that it had before.
4. No more nodes survive than my budget. If it's too small for the cheapest formulas, it's refused and nothing changes.
5. The rest of my budget goes to the nearest runners-up, as far as the search for them goes, and none of it to what my results can't reach.
6. I can go on optimizing afterward: adding a surviving node finds its class, and a merge spreads to the formulas that use it.
7. An old class or a released handle is refused, and never mistaken for something else.
8. A collection forgets the operators that no survivor uses, so I can keep making new constants without the graph growing.
9. A graph whose costs all fit in an Int pays nothing for the support of larger ones, in time or memory. Collecting takes O(n log n) time with larger costs too.
10. A run makes classes equal only where that follows from my rules and from what was equal already.
11. When a run says that it's saturated, every match of every rule already has its right side in its class.
12. No held result ever costs more after a run than before, and each of its collections keeps every promise of an ordinary one.
13. Handles last through a run, and classes go stale only if it collected. However it stops, its answer gives the present name of any class from just before it, or says that a collection removed it.
14. No rule applies more matches in a round than its cap, even if the round collects.
15. A run in which no rule has a cap is no slower for the support of caps, and its result doesn't depend on it.
16. If a pattern repeats no variable, a search or a round finds its matches in about the pattern's size times the graph's, plus the time to list them.
17. The time for X * Y + X * Z grows about as the graph and the matches do, whichever operand is repeated, unless a great many sums each have two large classes. README.md says which patterns that repeat a variable can still be slow.
18. The classes take turns at a rule's cap, and a collection doesn't change whose turn it is.
19. A match that waits, and stays in the graph, is taken in the end if the run goes on, however many new matches appear and however often it collects.

## Other rules
The owner has settled these:
- The nearest runner-up is the one with the least extra cost, which is how much more a held result would cost if its formula had to use that node. Among equals, it's the one fewest steps below the held result.
- Among tied cheapest formulas, the one with the fewest nodes when written out is protected, and after that the oldest node. A budget is refused if those don't fit, even where another choice would share more nodes and fit.
- A cost is summed as a tree, so an operand that's used twice is paid for twice. The budget counts stored nodes, so there it counts once.
- Costs below 2^1024 are compared exactly. From there up, `collect` and `min_budget` fail with `CostOverflow` if it's a held result's cheapest cost, and so does `formula` for the class that it's asked about. `cost` fails as soon as its answer doesn't fit in an Int.
- A runner-up comes last only if its own cost, or what it would add to a held result's, is 2^1024 or more.
- The search for large runners-up may give up. Searches for those that turn out not to fit share an allowance of eight passes over the graph's operands, so that a collection can't take quadratic time. Once it's used up, a large runner-up that would have fit may be passed over. One whose missing formulas have at most 32 operands never is.
- A graph takes no seed. Using a Class or a Handle with another graph is the caller's mistake, and formulas that are chosen to collide may be slow. A saved copy of a graph counts as another graph for any class or handle made after it was copied.
- A search lists no match twice, and changes nothing. A rule is refused if its left side is a bare variable, or if its right side has a variable that the left lacks.
- A round finds all its matches, and asks my code about them, before it changes anything. The same calls always give the same result.
- A run collects only when the pool is full, and then goes on from the interrupted match. It drops a match only if its class, or one that its right side uses, was removed.
- A run never raises my budget. If it's below the smallest that would be accepted, the run stops as refused.
- A run stops at once if a collection is refused, if the interrupted match still doesn't fit, or if my code answers with a variable that the left side lacks. Otherwise it stops after a round if it's saturated, stalled or at its limit, and gives the first of those as the reason.
- To tell whether a run has stalled, each held result's cost is compared exactly, and costs from 2^1024 up count as equal.
- In a round, the rules with fewer matches are applied first, and those that tie go in my order. Among one rule's matches, those that overlap come after a set that don't. Two overlap if their operators fit a class in common.
- Any rule may have a cap of its own, which is 1 or more. If the rule has more matches, a round takes as many as the cap allows, and the rest wait for a later round.
- A match that my code passes over doesn't use up the cap, and my code needn't be asked about those that wait.
- The memory that a round takes for a capped rule's matches goes by the cap, and not by how many there are.
- Turns start afresh with each run, and a run may stall while matches wait. A cap doesn't limit the time spent looking past matches that are done.
- A budget may be close to the capacity, though a run may then collect very often.

These fill in the details:
- `cost_of` is called once for each new operator, and again if a collection forgets it and it's added back.
- A formula's written size is counted up to 2^32 - 1 nodes. If the cheapest formulas are all at least that large, any one of them may be protected.
- A runner-up is only considered once its own class has survived, and the nodes that it brings with it count against the budget.
- Among runners-up that tie in extra cost and depth, the older node comes first. Those that come last all tie in extra cost.
- A runner-up's place is fixed when the search first reaches its class. So keeping one that came last doesn't move up those that are already waiting.
- A class that one of a run's collections removed counts as removed, even if the run adds its formula again.
- A refused collection isn't counted among a run's collections.
- A run that has a patience and no held results stalls, since none gets cheaper.
- If a rule's code fails with `StaleClass`, because it kept a class from before a collection, the run stops for that bad rule too. Of several bad rules, the first in my list is reported.
- A rule with no more matches than its cap is treated just as if it had none.
- A rule with more takes only matches whose class lacks their right side as the round begins. So those that are done don't use up the cap, and a run is never saturated while one waits (rule 11).
- A rule's turns go from newer classes to older ones, and a round starts after the class that had the last. Two classes that are merged keep the older one's place.
- A class's turn goes on from the match where its last one stopped. Matches that use newer nodes wait until it has been through those that it began with.
- In the order of rules, only the matches that the round takes are counted.
