# Reviews

## 2027-01-09, at d2c44da
Two bugs. Neither gives a wrong award or damages the plan's file.

### What I tried
All of it was typed into the built program, on a terminal.
- 30 forms of a plan's file: other separators, line endings and quoting, a byte-order mark, blank rows, padding, and a file cut short. Each one that opened was revised, written, undone and written again.
- 1,000 drawn sessions of steps, undos and writes, with awkward and reused names. Each file matched a separate model, and opened again with the same awards and explanations. The net effect was tried by hand only.
- 400 runs of 400 random keys, clicks and resizes, down to 1 by 1. None panicked.
- Links to the plan and the statement, a plan that's changed, replaced or removed while it's open, signals, pastes, long and non-Latin names, the largest figures, and 100,000 projects.

### Bug 1: renaming a project and renaming it back makes the net effect wrong
**Input.** In the Northfield example:
1. Withdraw Whale Song, which has 13,000.
2. Add `Kelp` to Marine Biology, with weight 1 and request 2000.
3. Rename Kelp to `Whale Song`, and then rename it back to `Kelp`, by `r` both times. Press `n`.
4. Add `Whale Song` to Marine Biology, with weight 1 and request 13000. Press `n`, and `s`.

**Right answer.** The two renames leave the plan as it was, so the net effect should be what the program shows without them. Kelp wasn't in the plan that was opened, and wasn't added under Whale Song's name. NOTES.md says that the winners and losers are the real ones (rule 7), that a renamed unit is still itself "even if it takes a withdrawn project's" name, and that a project that's withdrawn and added again is the same one.

| After | Right | What the program did |
|-|-|-|
| 3 | Dark Matter Map +11,000, Kelp (new) +2,000, Whale Song (withdrawn) −13,000 | Dark Matter Map +11,000, Kelp −11,000. Whale Song's withdrawal isn't listed |
| 4 | Kelp (new) +2,000, Dark Matter Map −2,000 | Whale Song (new) +13,000, Kelp −11,000, Dark Matter Map −2,000 |

The statement goes out with the same mistake, and no warning. It says that Kelp fell from 13,000, which it never had, and that Whale Song rose from 0.

**Another input.** Rename Whale Song to `Reef`, and withdraw it. Rename Coral Genomes to `Reef`, and back to `Coral Genomes`. Add `Reef` to Marine Biology, with weight 1 and request 13000. It's been added again under its latest name, so no award changes, and `n` says so if Coral Genomes is left alone. Here `n` shows Reef (new) +13,000 and Whale Song (withdrawn) −13,000.

### Bug 2: the list on standard error drops a step when units of different kinds share a name
**Input.** Open this plan. Edit the weight of the faculty Law to 2, and the weight of the lab Law to 2. Press Ctrl-C.

    kind,name,parent,weight,request,minimum,ceiling,credits
    university,U,,,,,,1000
    faculty,Law,U,1,,,,
    faculty,Science,U,1,,,,
    lab,Law,Law,1,,,,
    lab,Policy,Law,1,,,,
    lab,Optics,Science,1,,,,
    project,A,Law,1,1000,,,
    project,B,Policy,1,1000,,,
    project,C,Optics,1,1000,,,

**Right answer.** Two lines that can be told apart. NOTES.md says that what the file lacks is listed, and it lacks two edits, of different units. The list is all that she has to make them again from.

**What the program did.** It printed one line, `Not saved: the edit of Law (weight 1 → 2)`, which doesn't say which Law. A had 445 on the screen, and making only the faculty's edit again gives it 334. The statement has both steps, but heads them alike.

Moves are dropped too. Moving a project Ethics to a lab Law, and a lab Ethics to a faculty Law, printed only `Not saved: the move of Ethics to Law`.

### For the owner to decide
I saw each of these. They aren't counted as bugs.
- **Names can look the same and count as different.** Beside Coral Genomes, a project can take that name with two spaces, a no-break space or a zero-width space in it, as pasted text may have. A zero-width space alone is accepted as a name, and so is Turkish `IŞIK` beside `Işık`.
- **The net effect can take two projects for one.** Rename Whale Song to `Z`, add a different project called `Whale Song` with the same figures, and withdraw Z. The net effect says that no award changes. NOTES.md allows that, under its open question.
- **Undoing a written withdrawal can lose a cell without warning.** If somebody has changed the heading `notes` to `remarks` in between, the row comes back with that cell empty, and `w` reports success.
- **Steps can't be saved once somebody else has changed any figure in the file.** `w` refuses, and there's nowhere else to write the plan. In the other order, if an older copy replaces the file after `w`, another `w` says "There are no steps to save", though the file lacks them.
- **A name such as `=1+1` is written as it is,** so a spreadsheet that opens the plan may take it for a formula.
- **Typing lags on a very large plan.** With 100,000 projects, a name of 28 letters took 10 s. `w`, `n` and `s` each took under a second.
