# Notes
README.md explains the words that are used here.

## Rules that must always hold
### Collecting
1. The cheapest cost of every result that I hold is exactly the same after a collection, also when it's more than an Int holds.
2. Handles that were equal stay equal, and a collection never merges unequal ones.
3. Every class that survives can produce a finite formula, and has only nodes that it had before.
4. No more nodes survive than my budget. If it's too small for the cheapest formulas, it's refused and nothing changes.
5. The rest of my budget goes to the nearest runners-up, as far as the search for them goes, and none of it to what my results can't reach.
6. I can go on optimizing afterward: adding a surviving node finds its class, and a merge spreads to the formulas that use it.
7. An old class or a released handle is refused, and never mistaken for something else.
8. A collection forgets the operators that no survivor uses, so I can keep making new constants without the graph growing.

### Running rules
9. A run makes classes equal only where that follows from my rules and from what was equal already.
10. When a run says that it's saturated, every match of every rule already has its right side in its class.
11. No held result ever costs more after a run than before, and each of its collections keeps every promise of an ordinary one.
12. Handles last through a run, and classes go stale only if it collected. However it stops, its answer gives the present name of any class from just before it, or says that a collection removed it.
13. No rule applies more matches in a round than its cap, and the classes take turns at it. A collection neither renews the cap nor changes whose turn it is. A match that waits, and stays in the graph, is taken in the end if the run goes on, however many new matches appear and however often it collects.

### Speed
14. Collecting takes O(n log n) time, with costs of any size. Only a cost that doesn't fit in an Int takes extra time or memory.
15. If a pattern repeats no variable, a search or a round finds its matches in about the pattern's size times the graph's, plus the time to list them.
16. The time for `X * Y + X * Z` grows about as the graph and the matches do, whichever operand is repeated, unless a great many sums each have two large classes.

## Other rules
### Cheapest formulas
- Among tied cheapest formulas, the one with the fewest nodes when written out is protected, and after that the oldest node. A budget is refused if those don't fit, even where another choice would share more nodes and fit.
- That written size is counted up to 2^32 - 1 nodes. If the cheapest formulas are all at least that large, any one of them may be protected.
- `cost_of` is called once for each new operator, and again if a collection forgets it and it's added back.

### Runners-up
- The nearest runner-up is the one with the least extra cost, which is how much more a held result would cost if its formula had to use that node. Among equals, it's the one fewest steps below the held result, and then the older node.
- A runner-up comes last only if its own cost, or what it would add to a held result's, is 2^1024 or more. Those that come last all tie in extra cost.
- A runner-up is only considered once its own class has survived, and the nodes that it brings with it count against the budget.
- A runner-up's place is fixed when the search first reaches its class. So keeping one that came last doesn't move up those that are already waiting.
- The search for large runners-up may give up. Searches for those that turn out not to fit share an allowance of eight passes over the graph's operands, so that a collection can't take quadratic time. Once it's used up, a large runner-up that would have fit may be passed over. One whose missing formulas have at most 32 operands never is.

### Runs
- The same calls always give the same result.
- In a round, the rules that have taken fewer matches are applied first, and those that tie go in my order. Among one rule's matches, those that overlap come after a set that don't. Two overlap if their operators fit a class in common.
- A class that one of a run's collections removed counts as removed, even if the run adds its formula again.
- A refused collection isn't counted among a run's collections.
- A run that has a patience and no held results stalls, since none gets cheaper.
- Of several bad rules, the first in my list is reported.

### Caps and turns
- A rule with no more matches than its cap is treated just as if it had none. A rule with more takes as many as the cap allows, and only those whose class lacks their right side as the round begins. My code needn't be asked about the ones that wait.
- A rule's turns go from newer classes to older ones, and a round starts after the class that had the last. Two classes that are merged keep the older one's place.
- A class's turn goes on from the match where its last one stopped. Matches that use newer nodes wait until it has been through those that it began with.
