# Notes

## Open questions about the spec
- **Should a rename join a new project to a withdrawn one in the list?** Withdraw Whale Song, add Kelp, and rename it to `Whale Song`. The owner has said both that a rename never changes which project is which, and that the rules below stand. By those, two projects that would be listed under one name count as one. So here they share a line for as long as they share the name, and part again if it changes.

## Rules that must always hold
1. No credit is made up or lost. Awards are whole, each parent's total is the sum of its children's, and the university keeps credit back only when nobody can accept more.
2. Nobody gets more than they asked for, or more than their ceiling.
3. Everybody gets their guaranteed minimum, or their whole request if that's less.
4. Credit leaves a branch only when nothing inside it can accept more, or to pay for a guarantee.
5. Relatives share by their agreed weights, to within a credit of rounding.
6. A step changes only what it names, which for a move is one parent, and for a rename one name. One that's refused, canceled or undone leaves the plan and every award as they were.
7. The winners and losers that I'm shown, for a step or net, are the real ones, and their gains less their losses equal the change in the total awarded.
8. The statement explains every project, and each explanation adds up to the award.
9. After any steps, undos and writes, the plan that I last wrote opens again with exactly the awards that I saw when I wrote it.
10. A rename changes no figure and no award.
11. No two units of a kind ever share a name.
12. Renaming a unit and renaming it straight back never changes the net effect.
13. A step that I cancel is never made, however fast I type, unless Esc and what follows can't be told from a special key.
14. Every change that the file lacks is listed, and I can tell which unit it's about.

## Other rules
- A guarantee wins over its branch's share. It's paid from the shares of the nearest relatives, even if they want more, and credit from further away doesn't repay them first. A branch's *share* is what it has after that.
- A minimum is a floor. One that the weights already cover changes nothing.
- A plan or a step whose guarantees come to more than the credits is refused, with both figures. No guarantee is scaled down.
- Projects sit only under labs, and labs only under faculties.
- Rounding is by largest remainder, and a tie goes to the earlier row of the plan. So a step can change a bystander's award by a few credits through rounding alone. An added project is the last row.
- Credit is offered in a lab, then in its faculty, then in the university, and each offer is rounded by itself. A later offer never takes back what an earlier one gave.
- Unused credit goes first to the siblings that have least for their weight. So it repays those who paid for a guarantee before the guaranteed project gets more. Rounding can still leave a payer a credit down while a sibling gains one.
- A project or a lab keeps its weight when it moves. A lab or a faculty that's left empty keeps its weight too, and passes on its whole share.
- A weight is a whole number from 1 to 1,000,000,000. Credits, and the total of all requests, have to fit in a signed 64-bit number. Numbers are written in digits alone.
- Two units of one kind can't have the same name, ignoring case, even if they're projects in different labs. A name can't hold a line break or a control character.
- A plan is refused, with exit code 1, if a minimum is above its ceiling, or if a cell that doesn't apply is filled in, such as a lab's ceiling. So is one in which two columns have the same heading, even if they aren't used.
- A step is a move, an edit, a rename, an addition or a withdrawal, and they share one history. An edit that changes no figure is no step, and nor is a rename that leaves the name exactly as it was.
- Any unit can be renamed, to any name that no other unit of its kind now has. Changing only the case is a rename. The unit stays selected, and keeps its place in the tree and in the file, with its other columns. Earlier steps keep the words that they had when they were made.
- Typed names and figures follow the rules of the plan's file, and spaces around them are dropped. The preview follows each key, and gives the reason while the step would be refused. Enter then leaves the typing there.
- An added project's award counts from 0, and a withdrawn one's goes to 0. So one whose award is 0 is neither a winner nor a loser.
- A withdrawal selects the row above. Undoing a step selects its unit, or the lab of a project that's gone.
- The net effect is against the plan as it was opened, whatever has been written since. It stays while the selection moves, and l, an undo or starting a step closes it.
- The net effect matches units by name, ignoring case, and follows renames. So a renamed unit is still itself, whoever takes its old name, and even if it takes a withdrawn project's. A project that's withdrawn and added again under its latest name is the same one too, whoever has had that name in between. If several withdrawn projects last had it, the one withdrawn last comes back, even if that one was added in this session. Failing those, a new project and a withdrawn one count as one for as long as they would be listed under one name.
- The net effect lists a project under its present name, and a withdrawn one under its name in the plan as it was opened.
- Steps reach the plan's file only by w. It changes just the cells whose values changed, removes withdrawn projects' rows, and appends added ones with any other columns empty. It refuses if the units or figures in the file have been changed by somebody else since.
- Writing a rename also changes the parent cell of each unit directly below. A cell that's written, undone and written again gets its value back, but maybe not its spelling: one that needed quotes keeps them.
- A project that's withdrawn and added again gets a new row, with its other columns empty.
- w refuses if the file wouldn't open again as this plan, as when removing a row would change the guess at its separator.
- A minimum of 0 is the same as none, so it's shown and written as an empty cell.
- Undoing a withdrawal puts the row back in its old place, with its other columns, even if the withdrawal had been written. If somebody has changed the columns since, its cells go under the same headings.
- A write that fails may still have replaced the file. So until w succeeds, those steps count as unsaved even if they're undone, and w accepts the file with or without them.
- q asks about unsaved steps, and Ctrl-C and signals don't. Either way, what the file lacks is listed on standard error, so two edits or two renames of one project come to one line. A rename's line has both names. The line for a rename, an edit or a move gives the unit's kind, after its name.
- A step's heading gives its unit's kind only if, just before the step, a unit of another kind had that name, ignoring case. For a rename, that's the old name. The preview's question and the notice of an undo have the same words.
- The statement describes the tree on the screen, whether or not its steps are saved. It lists this session's steps, if there are any, and then their net effect. A withdrawn project appears only there. It asks before it replaces a file, and never replaces the plan.
- On a narrow screen, the tree leaves columns out so that none of its numbers is cut short. Award is the last to stay.
- The panel takes at most half of a short screen, but a preview, the last step or the net effect can take more, and leave the tree one row. A long title wraps, over at most half of the panel, and the names of winners and losers wrap too. If the title has too little room, its start goes in the border, and as much of its end as fits goes below. Below 12 rows, the list of keys is cut to one row. If there's no room for two lists, winners and losers take turns in one.
- The top line has the totals of the tree that's on the screen, which may be a preview's. Its "unsaved" is only about steps that have been made.
- During a preview, the tree stays on the step's unit, and can't be scrolled. Tab reaches the winners and losers, which start at the top for each step.
