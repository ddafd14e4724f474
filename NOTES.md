# Notes

## Rules that must always hold
1. No credit is made up or lost. Awards are whole, each parent's total is the sum of its children's, and the university keeps credit back only when nobody can accept more.
2. Nobody gets more than they asked for, or more than their ceiling.
3. Everybody gets their guaranteed minimum, or their whole request if that's less.
4. Credit leaves a branch only when nothing inside it can accept more, or to pay for a guarantee.
5. Relatives share by their agreed weights, to within a credit of rounding.
6. A step changes only what it names. A move changes one parent, and a rename changes one name, and no figure or award.
7. A step that's refused, canceled or undone leaves the plan and every award as they were. One that I cancel is never made, however fast I type, unless Esc and what follows can't be told from a special key.
8. No two units of a kind ever share a name, ignoring case, even if they're projects in different labs.
9. The winners and losers that I'm shown, for a step or net, are the real ones, and their gains less their losses equal the change in the total awarded.
10. Renaming a unit and renaming it straight back never changes the net effect.
11. The statement explains every project, and each explanation adds up to the award.
12. After any steps, undos and writes, the plan that I last wrote opens again with exactly the awards that I saw when I wrote it.
13. Every change that the file lacks is listed, and I can tell which unit it's about.

## Other rules
### Awards
- A minimum is a floor, and isn't added to what the weights give. If they don't cover it, it's paid from the shares of the nearest relatives, even if those want more, and credit from further away doesn't repay them first.
- Unused credit is offered in a lab, then in its faculty, then in the university, and a later offer never takes back what an earlier one gave. It goes first to the siblings that have least for their weight, so it repays those who paid for a guarantee before the guaranteed project gets more. An empty lab or faculty passes on its whole share.
- Each split and each offer is rounded by itself, by largest remainder, and a tie goes to the earlier row of the plan. So rounding alone can change a bystander's award by a few credits, or leave a guarantee's payer a credit down while a sibling gains one.

### Names and figures
The same rules apply in the plan's file and to what's typed. Spaces around a name or a figure are dropped.
- A name can't be empty, or hold a line break or a control character. A rename may give any such name that no other unit of its kind now has, and changing only the case is a rename.
- A number is written in digits alone. A weight is from 1 to 1,000,000,000. Credits, and the total of all requests, have to fit in a signed 64-bit number.
- A minimum can't be above its ceiling. A minimum of 0 is the same as none, so it's shown and written as an empty cell.
- A plan or a step whose guarantees come to more than the credits is refused, with both figures.
- A plan that breaks a rule is refused with exit code 1. So is one that fills in a cell that doesn't apply, such as a lab's ceiling, or in which two columns have the same heading, ignoring case, even if they aren't used.

### Steps
- Moves, edits, renames, additions and withdrawals share one history. An edit that changes no figure is no step, and nor is a rename that leaves the name exactly as it was.
- A step's words are fixed when it's made, and its heading, its preview's question and the notice of its undo share them. They give the unit's kind only if, just before the step, a unit of another kind had that name, ignoring case. For a rename, that's the old name.
- A withdrawal selects the row above. Undoing a step selects its unit, or the lab of a project that's gone.
- A project that comes or goes with an award of 0 is neither a winner nor a loser.

### The net effect
- It's against the plan as it was opened, whatever has been written since. It stays while the selection moves, and `l`, an undo or starting a step closes it.
- It lists a project under its present name, and a withdrawn one under its name in the plan as it was opened. Names are compared ignoring case, and the first of these that applies says which unit is which:
  1. A renamed unit is still itself, whoever takes its old name, and even if it takes a withdrawn project's.
  2. An addition brings back the project that was last withdrawn under that name, whoever has had the name in between, and even if that project was added in this session.
  3. A new project and a withdrawn one share a line for as long as they would be listed under one name.

### Saving
- `w` changes just the cells whose values changed, which for a rename include the parent cell of each unit directly below. A cell that's written, undone and written again gets its value back, but keeps any quotes that it needed in between.
- `w` removes a withdrawn project's row. Undoing the withdrawal puts the row back in its old place, with its other columns, under the same headings if somebody has changed the columns since. An added project gets a new row with its other columns empty, even if it has a withdrawn one's name.
- `w` refuses if somebody else has changed the units or figures in the file, or if the file wouldn't open again as this plan, as when removing a row would change the guess at its separator.
- A write that fails may still have replaced the file. So until `w` succeeds, those steps count as unsaved even if they're undone, and `w` accepts the file with or without them.
- `q` asks about unsaved steps, and Ctrl-C and signals don't. Either way, what the file lacks is listed on standard error, so two edits or two renames of one unit come to one line. A rename's line has both names. The line for a rename, an edit or a move gives the unit's kind, after its name.
- The statement describes the tree on the screen. It lists this session's steps, if there are any, and then their net effect. A withdrawn project appears only there.

### The screen
- The top line has the totals of the tree that's on the screen, which may be a preview's. Its "unsaved" is only about steps that have been made.
- On a narrow screen, the tree leaves columns out so that none of its numbers is cut short. Award is the last to stay. If there's no room for two lists, winners and losers take turns in one.
- The panel takes at most half of a short screen, but a preview, the last step or the net effect can take more, and leave the tree one row. Below 12 rows, the list of keys is cut to one row.
- The names of winners and losers wrap, and so does a long title, over at most half of the panel. If the title has too little room, its start goes in the border, and as much of its end as fits goes below.
- During a preview, the tree stays on the step's unit, and can't be scrolled. Tab reaches the winners and losers, which start at the top for each step.
