# Notes

## Open questions
1. **What does "nearest" mean for a runner-up?** We take it to mean nearest in cost: how much more a held result would cost if its formula had to use that node. Among equals, the node fewer steps below the held result comes first.
2. **Which cheapest formula is protected when several tie?** We protect the one with the fewest nodes when written out, and after that the oldest node. A budget is refused if those formulas don't fit. Another choice among the ties might share more nodes and fit, but finding the smallest such choice is NP-hard, so we don't search for it. The gap can be large: with two tied chains of 1,000 nodes, of which the newer is held anyway, 2,001 nodes are asked for and 1,001 would do.
3. **What does a formula cost?** We take the sum of its operators' costs, as a tree, so an operand that's used twice is paid for twice. The budget counts stored nodes, so there it counts once.
4. **Should a held result whose cost overflows stop a collection?** It does, with `CostOverflow`, since its cheapest formula can't be told from the others. With sharing, 64 nodes of cost 1 are enough. We could instead keep every alternative of such a class and count those against the budget, or use costs of unlimited size, which is slower.
5. **May the search for large runners-up give up?** It does (see the last rule below), so that a collection can't take quadratic time. Ten runners-up that don't fit can then leave nearly all of a budget unspent, though a later one of 100 nodes would fit. If it never gave up, the worst graph of 200,000 nodes in test/large.stet would take about 17 s and not 0.05 s.
6. **Should a graph take a random seed from its caller?** It doesn't, and the package uses no port, so it has no secret or identity of its own. A seed would let it close two gaps:
   - A Class or a Handle from another graph isn't noticed. Releasing one can release a different result, which the next collection then removes.
   - Someone who chooses the formulas can make their hashes collide. Adding 100,000 such nodes takes about 7 s and not 0.01 s, and that grows with the square of their number.

## Rules that must always hold
1. The cheapest cost of every result that I hold is exactly the same after a collection.
2. Handles that were equal stay equal, and a collection never merges unequal ones.
3. Every class that survives can produce a finite formula, and has only nodes that it had before.
4. No more nodes survive than my budget. If it's too small for the cheapest formulas, it's refused and nothing changes.
5. The rest of my budget goes to the nearest runners-up, as far as the search for them goes, and none of it to what my results can't reach.
6. I can go on optimizing afterward: adding a surviving node finds its class, and a merge spreads to the formulas that use it.
7. An old class or a released handle is refused, and never mistaken for something else.
8. A collection forgets the operators that no survivor uses, so I can keep making new constants without the graph growing.

## Other rules
- `cost_of` is called once for each new operator, and again if a collection forgets it and it's added back.
- A formula's written size is counted up to 2^32 - 1 nodes. If the cheapest formulas are all at least that large, any one of them may be protected.
- A runner-up is only considered once its own class has survived, and the nodes that it brings with it count against the budget.
- Among runners-up that tie in extra cost and depth, the older node comes first. One whose cost passes 2^64 comes last.
- Searches for runners-up that turn out not to fit share an allowance of eight passes over the graph's operands, so that a collection can't take quadratic time. Once it's used up, a large runner-up that would have fit may be passed over. One whose missing formulas have at most 32 operands never is.
