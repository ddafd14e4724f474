# Shares of Research Credit

This is a full-screen terminal program for the administrator who divides a university's computing credits. It divides them among faculties, then labs, then projects, by agreed weights, and passes unused credit to the nearest relatives that can use it.

You can move a project or a lab, edit figures, correct names, and add or withdraw projects. Each of those is a *step*, and you see who would win and lose by it before you make it. You can then save a statement that explains every award.

## An example
Build the program, and open a copy of the Northfield example, in a terminal of at least 80 columns by 10 rows.

    stet build
    cp examples/northfield.csv tmp/plan.csv
    tmp/main tmp/plan.csv --statement tmp/awards.txt

1. Press ↓ 11 times to select Surgical Arm. The panel below the tree explains why it gets 9,000 credits.
2. Press `m` to move it, and ↓ 3 times to try Digital Archives. The panel shows the winners and losers.

       Move to              1 winner                     3 losers
       Marine Biology       +5,800 Drone Swarms          -4,550 Dark Matter Map
       Astrophysics                                      -1,000 Oral Histories
       Materials                                           -250 Pulsar Timing
       Digital Archives

3. Press Enter to make the move, and `s` to save the statement.
4. Press `w` to write the move into the plan's file, and `q` to quit.

The statement is now in tmp/awards.txt. It explains each award like this:

    Drone Swarms (project, asks for 30,000)
          20,000  by weight, 3 of 3 parts of the 20,000 for Robotics
          +4,000  unused by other labs in its faculty
      =   24,000  awarded, 6,000 short: no more credit reaches it

It then lists the steps:

    1. Moved Surgical Arm from Robotics to Digital Archives
      Drone Swarms     +5,800  18,200  →  24,000
      Dark Matter Map  -4,550  36,800  →  32,250
      Oral Histories   -1,000   7,000  →   6,000
      Pulsar Timing      -250  11,000  →  10,750

Without `--statement`, it goes to award-statement.txt. The program asks before a statement replaces a file, and never lets one replace the plan.

## Your own plan
A plan is a UTF-8 CSV file with a row for each *unit*, which is the university, a faculty, a lab or a project. A project's parent is a lab, a lab's is a faculty, and a faculty's is the university. Rows and columns can be in any order, and other columns are left alone. `minimum`, which is a project's guarantee, and `ceiling` may be empty.

    kind,name,parent,weight,request,minimum,ceiling,credits
    university,Northfield,,,,,,1000
    faculty,Science,Northfield,1,,,,
    lab,Marine Biology,Science,1,,,,
    project,Coral Genomes,Marine Biology,3,400,,,
    project,Whale Song,Marine Biology,1,900,300,800,

## The screen and the keys
In the tree, *Share* is what a unit has by weight once guarantees are met. *Flow* is the unused credit that it receives or passes on, and the two add up to its *Award*. *Change* is what the last step did to it, or what all the steps did while the net effect is showing. A wide terminal also gets bars. The panel explains the selected row, and names who gave credit to whom.

| Key | What it does |
|-|-|
| ↑ ↓, Page Up, Page Down, Home, End | Select a row |
| Tab | Switch between the tree and the panel, to scroll it |
| m | Move the selected project or lab. ↑ and ↓ try each destination |
| e | Edit the selected row's figures. A project's minimum and ceiling may be emptied |
| r | Rename the selected project, lab, faculty or university |
| a | Add a project to the selected lab, or to the selected project's lab |
| x | Withdraw the selected project |
| l | Show or hide the last step's winners and losers |
| n | Show or hide the net effect: the winners and losers against the plan as it was opened |
| u | Undo the last step |
| s | Save the award statement |
| w | Write the steps into the plan's file, which nothing else changes |
| q | Quit |

Every step is previewed first. Enter confirms it, and Esc cancels it. While you type, ↑, ↓ and Tab go between the fields, Ctrl-U clears up to the cursor, and the preview follows each key. If the step would break a rule of the plan's file, the preview gives the reason, and Enter refuses it and leaves your typing there.

## Limits
- A statement doesn't say that its steps are unsaved, or that later steps have outdated it.
- A guarantee can leave a sibling lab with nothing, and more credits can cost a project one through rounding.
- A spreadsheet may take a name such as `=1+1` for a formula.
- After a failed `w`, the unsaved steps that are listed when you quit can include one that you never made.
- Previews lag on very large plans, with tens of thousands of projects.
- Esc counts however soon another key follows it, and so does that key. Alt with a key counts as Esc and then that key. But a terminal sends an arrow or another special key as Esc, then `[` or `O`, then more. So if you type Esc and `[` or `O`, and they arrive together with a further key, they may be read as a special key and cancel nothing. Keys that begin like a terminal's reply, such as Esc, `]` and a digit, do cancel, but what arrives with them may be dropped.

## What is proved
These hold for any plan that has been read. `stet prove` checks them.

**Awards**
- Awards are whole, and each parent's is the sum of its children's. The university awards all its credits, or all that its projects can accept.
- No project gets more than its request or its ceiling. Each gets at least its minimum, or its whole request if that's less.
- Each split by weight is less than a credit from the exact fraction. Only a unit's own guarantees lift its share above that, and paying toward its relatives' can lower it.
- A branch gets less than its share only if all its projects have reached their requests or ceilings. What it hands out among its children is exactly what they left unused, less what none of them can accept.
- As unused credit is offered in the lab, then the faculty, then the university, no unit that receives some is ahead, for its weight, of a sibling that could accept more, apart from a credit of rounding on each side.

**Steps**
- A step changes only what it names: one parent, one name, the credits, one unit's figures, or one project's row. An added project is the last row. A rename changes no award.
- The plan stays one tree, whose guarantees can all be met, and in which no two units of a kind share a name, ignoring case. Names that only look alike count as different.
- Any project can be withdrawn, and any project or lab with somewhere else to go can be moved. The check on the totals fails exactly when the guarantees exceed the credits, or the requests overflow a signed 64-bit number. The check on a name fails exactly when another unit of that kind has it.
- A preview is of the selected unit or its lab, and changes nothing unless it's confirmed. The step that's then made is the one that was previewed, and undoing it restores the plan and every award.

**Winners and losers**
- For a step or the net effect, they're exactly the projects whose awards rose or fell, each listed once with its real awards, largest change first. A new project counts from 0, and a withdrawn one goes to 0. Every unit's *Change* is real too.
- The gains less the losses equal the change in the total awarded, which for a move is 0.
- The net effect matches projects by the rules in NOTES.md, and renaming a unit and renaming it straight back changes no match.

**The tree, the statement and the files**
- The awards and the tree's rows are never left over from an earlier plan. Every unit has exactly one row, and looking up its award finds its own.
- The statement explains every unit, with figures that add up to its award, each under the right reason.
- The plan's file is written only on a request to write it. A statement replaces a file only on a request to replace it, and after a check that the file isn't the plan. Each goes to its own path.
- Steps are marked as saved only after a write has succeeded. The plan counts as unsaved exactly when it differs from what the program remembers that the file holds, or that a failed write may have left there.

The proofs start from the figures that were read or typed, and end at those that are handed to the screen and the statement. They assume that the code returns, and doesn't run out of memory or stack.

Some rules are checked as the program runs instead. Before each write, it checks that the new text opens as the plan on the screen, and otherwise writes nothing. It would panic if a file's units didn't form one tree, a move or an addition had the wrong kind of parent, an undo broke a rule, or a sum or an index were out of range.

## What is only tested
- Reading the CSV and what's typed is only tested, and so is accepting every edit, rename and addition that passes the checks above.
- Tests alone show that a write leaves the rest of the file alone, puts a withdrawn row back and refuses if somebody else has changed the plan, and that the program remembers correctly what the file holds. They include power cuts, a failing disk and two writers at once.
- Who gets the odd credit in rounding is only tested. So is that the net effect, which follows names, always ends at the same row for a project that was never withdrawn.
- All the wording is only tested, on the screen, in the statement and in the list of unsaved steps. That includes who gave credit to whom, the reasons for a shortfall, the marks "new" and "withdrawn", the statement's steps and net effect, and that no entry is printed twice.
- The keys and the layout are only tested: which key does what, that Esc counts, the questions before replacing a file or quitting, that the top line agrees with the tree, and that every winner, loser and destination can be reached from 80 by 10 up.

`stet test --scripts` runs the tests. They compare the division with two slow models, read the screen and the statement back for drawn plans of up to 36 units, play drawn sessions of steps, undos and writes, and run the built program on 100,000 projects.

NOTES.md has the rules that the spec left open, and AGENTS.md has a map of the code.
