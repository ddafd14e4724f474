# Reviews

## 2027-01-09, at d2c44da
Two bugs. Neither gives a wrong award or damages the plan's file.

### What I tried
All of it was typed into the built program, on a terminal.
- 30 forms of a plan's file: other separators, line endings and quoting, a byte-order mark, blank rows, padding, and a file cut short. Each one that opened was revised, written, undone and written again.
- 1,000 drawn sessions of steps, undos and writes, with awkward and reused names. Each file matched a separate model, and opened again with the same awards and explanations. The net effect was tried by hand only.
- 400 runs of 400 random keys, clicks and resizes, down to 1 by 1. None panicked.
- Links to the plan and the statement, a plan that's changed, replaced or removed while it's open, signals, pastes, long and non-Latin names, the largest figures, and 100,000 projects.

### Bug 1: renaming a project and renaming it back makes the net effect wrong
**Input.** In the Northfield example:
1. Withdraw Whale Song, which has 13,000.
2. Add `Kelp` to Marine Biology, with weight 1 and request 2000.
3. Rename Kelp to `Whale Song`, and then rename it back to `Kelp`, by `r` both times. Press `n`.
4. Add `Whale Song` to Marine Biology, with weight 1 and request 13000. Press `n`, and `s`.

**Right answer.** The two renames leave the plan as it was, so the net effect should be what the program shows without them. Kelp wasn't in the plan that was opened, and wasn't added under Whale Song's name. NOTES.md says that the winners and losers are the real ones (rule 7), that a renamed unit is still itself "even if it takes a withdrawn project's" name, and that a project that's withdrawn and added again is the same one.

| After | Right | What the program did |
|-|-|-|
| 3 | Dark Matter Map +11,000, Kelp (new) +2,000, Whale Song (withdrawn) −13,000 | Dark Matter Map +11,000, Kelp −11,000. Whale Song's withdrawal isn't listed |
| 4 | Kelp (new) +2,000, Dark Matter Map −2,000 | Whale Song (new) +13,000, Kelp −11,000, Dark Matter Map −2,000 |

The statement goes out with the same mistake, and no warning. It says that Kelp fell from 13,000, which it never had, and that Whale Song rose from 0.

**Another input.** Rename Whale Song to `Reef`, and withdraw it. Rename Coral Genomes to `Reef`, and back to `Coral Genomes`. Add `Reef` to Marine Biology, with weight 1 and request 13000. It's been added again under its latest name, so no award changes, and `n` says so if Coral Genomes is left alone. Here `n` shows Reef (new) +13,000 and Whale Song (withdrawn) −13,000.

### Bug 2: the list on standard error drops a step when units of different kinds share a name
**Input.** Open this plan. Edit the weight of the faculty Law to 2, and the weight of the lab Law to 2. Press Ctrl-C.

    kind,name,parent,weight,request,minimum,ceiling,credits
    university,U,,,,,,1000
    faculty,Law,U,1,,,,
    faculty,Science,U,1,,,,
    lab,Law,Law,1,,,,
    lab,Policy,Law,1,,,,
    lab,Optics,Science,1,,,,
    project,A,Law,1,1000,,,
    project,B,Policy,1,1000,,,
    project,C,Optics,1,1000,,,

**Right answer.** Two lines that can be told apart. NOTES.md says that what the file lacks is listed, and it lacks two edits, of different units. The list is all that she has to make them again from.

**What the program did.** It printed one line, `Not saved: the edit of Law (weight 1 → 2)`, which doesn't say which Law. A had 445 on the screen, and making only the faculty's edit again gives it 334. The statement has both steps, but heads them alike.

Moves are dropped too. Moving a project Ethics to a lab Law, and a lab Ethics to a faculty Law, printed only `Not saved: the move of Ethics to Law`.

### For the owner to decide
I saw each of these. They aren't counted as bugs.
- **Names can look the same and count as different.** Beside Coral Genomes, a project can take that name with two spaces, a no-break space or a zero-width space in it, as pasted text may have. A zero-width space alone is accepted as a name, and so is Turkish `IŞIK` beside `Işık`.
- **The net effect can take two projects for one.** Rename Whale Song to `Z`, add a different project called `Whale Song` with the same figures, and withdraw Z. The net effect says that no award changes. NOTES.md allows that, under its open question.
- **Undoing a written withdrawal can lose a cell without warning.** If somebody has changed the heading `notes` to `remarks` in between, the row comes back with that cell empty, and `w` reports success.
- **Steps can't be saved once somebody else has changed any figure in the file.** `w` refuses, and there's nowhere else to write the plan. In the other order, if an older copy replaces the file after `w`, another `w` says "There are no steps to save", though the file lacks them.
- **A name such as `=1+1` is written as it is,** so a spreadsheet that opens the plan may take it for a formula.
- **Typing lags on a very large plan.** With 100,000 projects, a name of 28 letters took 10 s. `w`, `n` and `s` each took under a second.

## 2027-01-09, at bfb6985
A second review of the same code, which looked where the first didn't. Two smaller bugs, both on the screen, numbered on from the first review's. I found no wrong award and no damage to the plan's file.

### What I tried
All of it was typed into the built program, on a terminal.
- 8,000 drawn sessions of steps, undos and writes. Every award was less than 3 credits from a separate model in exact fractions, and every sentence about who gave credit to whom added up.
- The net effect of those sessions, against a model that follows each project. It differed in 102, and in each of those a rename had taken a withdrawn project's name, as in bug 1.
- Keys that are typed ahead or held down, clicks and the wheel during a preview, screens of 8 to 18 rows, and names of 90 letters.
- A plan or a statement that's a pipe, a device, a folder or a hard link, writes that fail, and two copies of the program on one plan.
- Pasted figures and names, the row numbers in refusals, and notes that hold another separator.
- 3,000 steps in one session, 30,000 faculties, and a name of 100,000 letters.

### Bug 3: Esc is lost if another key follows while the program is busy, so a canceled step can be made
**Input.** Open a plan with 10 faculties, 200 labs and 50,000 projects, and select a project.
1. Press `m`, and hold ↓ for about two seconds (60 presses). The preview falls behind.
2. Press Esc, and half a second later `x`.
3. Press Enter.

**Right answer.** The move is canceled, and the project is withdrawn. README.md says that Esc cancels a preview, and NOTES.md that a canceled step leaves the plan as it was (rule 6). That's what the same keys did with 20,000 projects.

**What the program did.** It ignored both Esc and `x`, and Enter made the move that she had canceled: "Moved P0 from L0 to L61". That happened on all four tries, with 50,000 and 100,000 projects. Esc was also lost before ↓, Enter or `q`. The preview stays on the screen, so she can notice if she waits for it, and `u` undoes the step.

**Another input.** On any plan, it's enough that the two keys arrive together, as they may over a slow connection. In the Northfield example, select Whale Song and press `x`. Send Esc and `m` at once, or 30 ms apart, and then Enter. Whale Song is withdrawn, where it should have been moved to Astrophysics.

### Bug 4: on a screen of 14 rows or fewer, the winners and losers may not be listed at all
**Input.** Open the Northfield example at 80 by 12. Edit the university's credits to 200000, and press `n`.

**Right answer.** The three winners, at least one at a time. SPEC.md says that she sees the winners and losers, and NOTES.md provides for screens of 12 rows and fewer. At this size, a move does list them.

**What the program did.** It showed "The total awarded rises by 38,000." and "3 winners  0 losers …", with no names or amounts. Tab, ↓, Page Down, End and the wheel don't bring any into view. They're still in the statement, and in the tree's *Change* column unless they've been withdrawn.

**Other inputs.**
- At 80 by 13 or 14, make that edit, and then withdraw Surgical Arm. The panel says "1 loser" and doesn't list it. At 15 rows it does.
- At 80 by 10 or 11, give Surgical Arm the name `Force Feedback for a Remote Surgical Arm`, and press `m` on it. The preview lists no destinations, winners or losers, though Enter would make the move.

### For the owner to decide
I saw each of these. They aren't counted as bugs, since NOTES.md allows them or they follow from it.
- **After a failed `w`, the list on standard error can have steps that she never made.** Withdraw Whale Song, press `w` while the file can't be written, undo, edit its weight to 2, and press Ctrl-C. Beside the edit, it lists "the addition of Whale Song to Marine Biology", though the file is unchanged and has that project. Edits of one project with failed writes between them get a line each. Nothing says that these lines apply only if a failed write landed.
- **A statement can disagree with the plan's file, and nothing says so.** One that's saved with unsaved steps doesn't mark them as unsaved, and they can then be discarded. In the other order, press `s`, withdraw Whale Song, and press `w` and `q`. The statement still awards it 13,000, and `q` asks nothing.
- **A guarantee can leave a sibling lab with nothing, while unused credit goes to another faculty.** Three faculties of equal weight share 300. The first has two labs of equal weight: one with a project that asks for 150 and is guaranteed it, and one with a project that asks for 200. The second faculty asks for 200, and the third for nothing. The lab without the guarantee gets 0, where its weight gives 50, and the second faculty gets 150, where its weight gives 100. SPEC.md's "Credit leaves a branch only when nothing inside it can accept more" has no exception for guarantees. NOTES.md's rule 4 adds one.
- **More credits can make a project a loser.** Three projects in one lab have weights 6, 6 and 2, and each asks for 100. Raising the credits from 10 to 11 takes the third from 2 to 1, through rounding. The statement lists the loss, and doesn't say why.
