# Notes

## Open questions about the spec
- **What if a guarantee is larger than its branch's share?** Then "a guaranteed minimum" and "credit leaves a branch only when nothing inside it can accept more" pull against each other. Here the guarantee wins. It's paid from the shares of the nearest relatives, even if they want more, and the statement shows what each paid. A branch's *share* is what it has after that, and the rule about leaving applies to the share.
  - **Should unused credit from further away repay them first?** Here it doesn't. Say faculties A, B and C have 100 each, and B leaves 20 unused. A's two labs have 50 each, but one is guaranteed 70. The other, which wants more, ends with 40, while C gets 110. Giving that lab all 20 would keep the rule about leaving to the letter, but A would get 120 to C's 100 at equal weights, so a faculty could gain by granting guarantees.
- **Is a minimum a floor, or a grant on top of the weights?** Here it's a floor. A minimum that the weights already cover changes nothing.
- **What if the guarantees add up to more than the university has?** The plan is refused, with both figures. No guarantee is scaled down.
- **May a project sit directly under a faculty?** Not here. A project moves to a lab, and a lab to a faculty.
- **May projects in different labs have the same name?** Not here, since winners and losers are listed by name alone. To allow it, each would be shown with its lab.

## Rules that must always hold
1. No credit is made up or lost. Awards are whole, each parent's total is the sum of its children's, and the university keeps credit back only when nobody can accept more.
2. Nobody gets more than they asked for, or more than their ceiling.
3. Everybody gets their guaranteed minimum, or their whole request if that's less.
4. Credit leaves a branch only when nothing inside it can accept more, or to pay for a guarantee.
5. Relatives share by their agreed weights, to within a credit of rounding.
6. A move changes one parent and nothing else, and the winners and losers that I'm shown are the real ones.
7. The statement explains every project, and each explanation adds up to the award.

## Other rules
- Rounding is by largest remainder, and a tie goes to the earlier row of the plan. So a move can change a bystander's award by a few credits through rounding alone.
- Credit is offered in a lab, then in its faculty, then in the university, and each offer is rounded by itself. A later offer never takes back what an earlier one gave.
- Unused credit goes first to the siblings that have least for their weight. So it repays those who paid for a guarantee before the guaranteed project gets more. Rounding can still leave a payer a credit down while a sibling gains one.
- A project or a lab keeps its weight when it moves. A lab or a faculty that's left empty keeps its weight too, and passes on its whole share.
- A weight is a whole number from 1 to 1,000,000,000. Credits, and the total of all requests, have to fit in a signed 64-bit number. Numbers are written in digits alone.
- Two units of one kind can't have the same name, ignoring case. A name can't hold a line break or a control character.
- A plan is refused, with exit code 1, if a minimum is above its ceiling, or if a cell that doesn't apply is filled in, such as a lab's ceiling. So is one in which two columns have the same heading, even if they aren't used.
- Moves reach the plan's file only by w, which changes just the `parent` cells. It refuses if the units or figures in the file have been changed by somebody else since.
- A write that fails may still have replaced the file. So until w succeeds, those moves count as unsaved even if they're undone, and w accepts the file with or without them.
- q asks about unsaved moves, and Ctrl-C and signals don't. Either way, moves that weren't saved are listed on standard error.
- The statement describes the tree on the screen, whether or not its moves are saved, and lists this session's moves. It asks before it replaces a file, and never replaces the plan.
- On a narrow screen, the tree leaves columns out so that none of its numbers is cut short. Award is the last to stay.
- The panel takes at most half of a short screen. A long title wraps, over at most half of the panel, and the names of winners and losers wrap too. If there's no room for two lists, winners and losers take turns in one.
- During a preview, the tree stays on the unit that's being moved, and can't be scrolled. Tab reaches the winners and losers, which start at the top for each move.
