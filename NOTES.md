# Notes

## Open questions about the spec
- **What if a guarantee is larger than its branch's share?** Then "a guaranteed minimum" and "credit leaves a branch only when nothing inside it can accept more" pull against each other. Here the guarantee wins. It's paid from the shares of the nearest relatives, even if they want more, and the statement shows what each paid. A branch's *share* is what it has after that, and the rule about leaving applies to the share.
- **Is a minimum a floor, or a grant on top of the weights?** Here it's a floor. A minimum that the weights already cover changes nothing.
- **What if the guarantees add up to more than the university has?** The plan is refused, with both figures. No guarantee is scaled down.
- **May a project sit directly under a faculty?** Not here. A project moves to a lab, and a lab to a faculty.

## Rules that must always hold
1. No credit is made up or lost. Awards are whole, each parent's total is the sum of its children's, and the university keeps credit back only when nobody can accept more.
2. Nobody gets more than they asked for, or more than their ceiling.
3. Everybody gets their guaranteed minimum, or their whole request if that's less.
4. Credit leaves a branch only when nothing inside it can accept more.
5. Relatives share by their agreed weights, to within a credit of rounding.
6. A move changes one parent and nothing else, and the winners and losers that I'm shown are the real ones.
7. The statement explains every project, and each explanation adds up to the award.
