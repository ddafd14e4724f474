# Shares of Research Credit

A full-screen terminal program that divides a university's computing credits among faculties, labs and projects by weight, and passes unused credit to the nearest relatives that can use it. Move a project or a lab to see who wins and who loses, and save a statement that explains every award.

    stet build
    cp examples/northfield.csv tmp/plan.csv
    tmp/main tmp/plan.csv --statement tmp/awards.txt

Without `--statement`, the statement goes to award-statement.txt.

In the tree, *Share* is what a unit has by weight once guarantees are met. *Flow* is the unused credit that it receives or passes on, and the two add up to its *Award*. *Change* is what the last move did to it. The panel below explains the selected row, and names who gave credit to whom. A wide terminal also gets bars.

| Key | What it does |
|-|-|
| ↑ ↓, Page Up, Page Down, Home, End | Select a row |
| Tab | Switch between the tree and the panel, to scroll it |
| m | Move the selected project or lab. ↑ and ↓ preview the winners and losers of each destination, Enter makes the move, and Esc cancels it |
| l | Show or hide the last move's winners and losers |
| u | Undo the last move |
| s | Save the award statement |
| w | Write the moves into the plan's file |
| q | Quit |

## The plan
A plan is a UTF-8 CSV file with these columns. Rows and columns can be in any order, and other columns are left alone. `minimum` and `ceiling` may be empty.

    kind,name,parent,weight,request,minimum,ceiling,credits
    university,Northfield,,,,,,1000
    faculty,Science,Northfield,1,,,,
    lab,Marine Biology,Science,1,,,,
    project,Coral Genomes,Marine Biology,3,400,,,
    project,Whale Song,Marine Biology,1,900,300,800,

## How sure it is
Proved, for any plan that has been read:
- Awards are whole, and each parent's is the sum of its children's. The university awards all its credits, or all that its projects can accept.
- No project gets more than its request or its ceiling, or less than its minimum, unless it asked for less.
- A branch gets less than its share only if every project in it has reached its request or its ceiling.
- Each split by weight is less than a credit from the exact fraction. Only its own guarantee lifts a share above that.
- A unit that receives unused credit is never ahead, for its weight, of a sibling that could accept more, apart from a credit of rounding on each side.
- The steps that explain an award add up to it.
- A move changes one parent and nothing else, and leaves one tree of faculties, labs and projects. The awards that are kept with a plan are always that plan's.

Only tested: reading and saving files, refusing guarantees that can't be met, who gets the odd credit in rounding, which level unused credit is said to come from, finding a row's figures, the lists of winners and losers, the words of the screen and the statement, and the keys. The tests compare the division with two slow models, and run the built program on 100,000 projects.

NOTES.md has the decisions that the spec left open.
