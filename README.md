# Shares of Research Credit

A full-screen terminal program that divides a university's computing credits among faculties, labs and projects by weight, and passes unused credit to the nearest relatives that can use it. Move a project or a lab, edit figures, correct names, and add or withdraw projects. See who wins and who loses by each step and by all of them together, and save a statement that explains every award.

    stet build
    cp examples/northfield.csv tmp/plan.csv
    tmp/main tmp/plan.csv --statement tmp/awards.txt

Without `--statement`, the statement goes to award-statement.txt.

In the tree, *Share* is what a unit has by weight once guarantees are met. *Flow* is the unused credit that it receives or passes on, and the two add up to its *Award*. *Change* is what the last step did to it, or what all the steps did while the net effect is showing. The panel below explains the selected row, and names who gave credit to whom. A wide terminal also gets bars. The smallest size that's supported is 80 columns by 10 rows, where every winner, loser and destination can still be reached by scrolling.

| Key | What it does |
|-|-|
| ↑ ↓, Page Up, Page Down, Home, End | Select a row |
| Tab | Switch between the tree and the panel, to scroll it |
| m | Move the selected project or lab. ↑ and ↓ preview the winners and losers of each destination, Enter makes the move, and Esc cancels it |
| e | Edit the selected row's figures. A project's minimum and ceiling may be emptied |
| r | Rename the selected project, lab, faculty or university |
| a | Add a project to the selected lab, or to the selected project's lab |
| x | Withdraw the selected project |
| l | Show or hide the last step's winners and losers |
| n | Show or hide the net effect: the winners and losers against the plan as it was opened |
| u | Undo the last step |
| s | Save the award statement |
| w | Write the steps into the plan's file |
| q | Quit |

Every step is previewed first. Enter confirms it, and Esc cancels it. While you type, ↑, ↓ and Tab go between the fields, Ctrl-U clears up to the cursor, and the preview follows each key. A step that breaks a rule of the plan's file is refused with the reason, and your typing stays there.

Esc counts however soon another key follows it, and so does that key. Alt with a key counts as Esc and then that key. There's one limit, since a terminal sends an arrow or another special key as Esc, then `[` or `O`, then more. If you type Esc and `[` or `O`, and they reach the program together with a further key, they may be read as a special key, and then cancel nothing. Keys that begin like a terminal's reply, such as Esc, `]` and a digit, do cancel, but what arrives with them may be dropped.

## The plan
A plan is a UTF-8 CSV file with these columns. Rows and columns can be in any order, and other columns are left alone. `minimum` and `ceiling` may be empty.

    kind,name,parent,weight,request,minimum,ceiling,credits
    university,Northfield,,,,,,1000
    faculty,Science,Northfield,1,,,,
    lab,Marine Biology,Science,1,,,,
    project,Coral Genomes,Marine Biology,3,400,,,
    project,Whale Song,Marine Biology,1,900,300,800,

## How sure it is
### Proved, for any plan that has been read
A *unit* is the university, a faculty, a lab or a project.

The awards:
- Awards are whole, and each parent's is the sum of its children's. The university awards all its credits, or all that its projects can accept.
- No project gets more than its request or its ceiling. Each gets at least its minimum, or its whole request if that's less.
- A plan's guarantees can all be met, before and after any step.
- A branch gets less than its share only if every project in it has reached its request or its ceiling. Its share is what's left after paying toward relatives' guarantees, so a branch that wants more can still get less than the weights alone would give it.
- Each split by weight is less than a credit from the exact fraction. Only a unit's own guarantees lift its share above that.
- A unit that receives unused credit is never ahead, for its weight, of a sibling that could accept more, apart from a credit of rounding on each side. That holds at each stage, as the credit is offered in the lab, then the faculty, then the university.
- Unused credit goes to the nearest relatives first. What a branch hands out among its children is exactly what they left unused, less what none of them can accept.

The steps:
- A step changes only what it names: one parent, one name, the credits, one unit's figures, or one project's row. An added project is the last row.
- The plan stays one tree of faculties, labs and projects, in which no two units of a kind share a name, ignoring case. Names that only look alike, as when one has an extra space inside, count as different.
- A rename changes no figure, award, parent or row order, and lists no winners or losers.
- Starting a move gives a preview for any project or lab that has somewhere else to go, and so does starting to withdraw any project. Neither can break a rule of the plan.
- The check on a plan's totals fails exactly when the guarantees exceed the credits, or the requests add up to more than a signed 64-bit number. The check on a new name fails exactly when another unit of that kind has it. That the screen accepts every edit, rename and addition that passes these checks is only tested.
- A preview is of the selected unit or its lab, and changes nothing until it's confirmed. The step that's then made is the one that was previewed.
- A step that's refused or canceled changes no figure or award. Undoing one restores the plan and every award.

The winners and losers:
- A step's winners are exactly the projects whose awards rose, and its losers those whose awards fell. A new project counts from 0, and a withdrawn one goes to 0. Each is listed once, with its real awards before and after, and the largest change is first. Every unit's *Change* is real too.
- The same holds for the net effect, between the plan as it was opened and the plan as it now is, with projects matched by the rules in NOTES.md: a project follows its renames, and an addition brings back the one that was last withdrawn under that name. Renaming a unit and renaming it straight back never changes which projects are matched.
- For a step or the net effect, the gains less the losses equal the change in the total awarded. For a move, that's 0.

The tree, the statement and the files:
- The awards and the tree's rows are never left over from an earlier plan. Every unit has exactly one row, and looking up its award never finds another unit's.
- The statement has an explanation for every unit. Its figures add up to the award, and each is under the right reason.
- The plan's file is written only on a request to write it. A statement replaces a file only on a request to replace it, and after a check that the file isn't the plan. Each goes to its own path.
- Steps are marked as saved only after a write has succeeded. The plan counts as unsaved exactly when it differs from what the program remembers the file to hold, or from what a failed write may have left there. That it remembers those correctly is only tested.

### Where the proofs stop
They start from the units and figures that were read or typed, and end at the figures and lists that are handed to the screen and the statement. They assume that the code returns, and doesn't run out of memory or stack.

These are checked at run time, and would panic: that the units read from a file form one tree, that a move's destination is one level above the unit, that an added project's parent is a lab, that an undo breaks no rule, and the overflows and indexes that the compiler couldn't rule out.

That a written plan opens again as the one on the screen is checked on every write, by reading the new text before it's saved. If it wouldn't, nothing is written.

### Only tested
- Reading the CSV and what's typed.
- That a write leaves the rest of the file alone, puts a withdrawn row back, and refuses if somebody else has changed the units or figures. Saving is tested with power cuts, a failing disk and two writers at once.
- Who gets the odd credit in rounding.
- That following names, as the net effect does, always ends at the same row for a project that was never withdrawn.
- Turning figures into words and cells, on the screen and in the statement. That includes the sentences that name who gave credit to whom, the reasons for a shortfall, the marks "new" and "withdrawn", the statement's steps and net effect, and that no entry is printed twice.
- The list of unsaved steps on standard error. That's tested on drawn plans in which units of different kinds share names.
- That the top line agrees with the tree, and that every winner, loser and destination can be reached on a short screen.
- Which key does what, that Esc counts when another key arrives with it, and the questions that are asked before replacing a file or quitting.

The tests compare the division with two slow models. They read the screen and the statement back for drawn plans of up to 36 units in any order, play drawn sessions of steps, undos and writes, and run the built program on 100,000 projects.

NOTES.md has the decisions that the spec left open.
