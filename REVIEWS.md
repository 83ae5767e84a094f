# Reviews

## 2027-01-08, at 492dc5c
A slash separates a file's lines. Each case is on star 1 at θ = 0.50 unless it says otherwise.

### What I tried
All of it was on the built program, in a terminal.
- 1,038 small files against a separate Barnes-Hut in exact fractions: each step's decision, forces, shares and sums, the shortcuts that weren't taken, and the survey's work, median, worst and advice. Whole numbers, mirrored stars, stars at one place and random ones at scales from 1e-40 to 1e40 all agreed. 59 files differed, and all of them were written in tenths (see the bug).
- 248 files with coordinates and masses at the limits, under random keys, clicks and resizes down to 1 by 1. Nothing crashed.
- About 40 odd files (headers, comments, encodings, decimal commas, a line cut short), bad options and pipes.
- 100,000 stars at one place, on a line, on a grid, with a far outlier and in close pairs, and a million generated. The times were about those that README.md gives.

### Bug: a star on a dividing line can go south or west, if the file has decimals
- **Input:** `0 0 / 1 0.1 / 1 0.2`, in stage 2.
- **Right answer:** The outermost square is centered on the stars, so its dividing line is y = 0.1, and star 2 is on it. That's so of the loaded floats too, as the float 0.2 is just twice the float 0.1. NOTES.md says that such a star belongs to the north. So stars 2 and 3 share the northeast square, which is a group at s/d = 0.494. The walk has 3 steps, with "saved 50.0%" and "error 0.36%". The same stars in other units, `0 0 / 10 1 / 10 2`, give just that.
- **What it did:** It put star 2 in the southeast. The walk has 4 steps and no group, with "saved 0.0%" and "error 0%". The tree ends at level 1, where it should end at level 4.

It reaches the advice as well. Take the 81 stars of a 9 by 9 grid, with x as the outer loop. The first row is the right answer for both, since only the units differ.

| x and y | Star 1's error | Survey's pulls | Worst error | Advice |
|-|-|-|-|-|
| 0, 1, … 8 | 0.84% | 2,991 | 11.4% | θ = 0.20 |
| 0, 0.1, … 0.8 | 3.90% | 2,528 | 20.3% | θ = 0.25 |

The figures are true of the tree that was built, and SPEC.md's rules hold. It's the student who checks a small example by hand, or changes a grid's units, who gets another answer with no warning.

### For the owner to decide
README.md names each of these gaps, and each could mislead a user.
1. **The sample can miss a whole kind of star.** Of 2,000 stars it takes just the odd numbers. I alternated members of close pairs with lone stars. With the pairs on the odd lines, the survey has "worst <0.001%" and advises θ = 2.00. With the same stars on swapped lines, it has 510 of 1,000 over the budget and advises θ = 0.20. The pane says only that it's a sample.
2. **Columns that are named in a comment can be misread with no warning.** `# x[kpc] y[kpc] z[kpc] / 1 2 3 / 4 5 6` loads z as the mass, and so does `# columns: x y z`. Under `# mass[Msun] x[pc] y[pc]`, the mass is loaded as x and y as the mass.
3. **Far from the origin, a tie can make a group.** At θ = 0.60, `0 0 / 0.4 0 / 0.6 0` opens stars 2 and 3 at s/d = 0.600. With 100000000 added to each x, the pane has "s=0.3000, d=0.5000" above "s/d = 0.599 < θ = 0.60: passes", and the error goes from 0% to 11.4%. Such files should be rare.
4. **An opened square can show an error that's only rounding.** On star 3 of `-1 0 1e-30 / -1e-14 0 1 / 0 0 1 / 1 0 1`, step 2 gives 0.16% where the true share is under 0.001%. It takes an s/d of 1e12 or more, so it's rarer still.

## 2027-01-08, second review, at 5a5b50c
I found no new bug. The code is as it was, so the bug above is still open. Cases are written as above, on a terminal of 80 by 24.

### What I tried
The first review was mostly of the numbers, so this one is mostly of the keys, the map and long sessions. All of it was on the built program, in a terminal.
- 120 files in whole numbers, some with every star twice, each under 150 random keys, clicks and resizes in stages 1 to 3. After each, I compared the star, θ, level, step and selected row with a separate model of NOTES.md's rules, and checked that `@` was on the map and that nothing in the pane was cut. All agreed.
- Keys, clicks and pastes in both dialogs, changes during play, the wheel, Tab, the survey's list across stages, and leaving a file with `g` and coming back to it.
- Ctrl-C, Ctrl-Z, SIGTERM and a closed terminal during a survey, and over 200 changes of step, star, θ and scatter with 100,000 stars. Memory stayed under 90 MB between keys, and an idle program used no CPU.
- Five galaxy profiles of 100,000 stars, from a Plummer disk to a steep cusp. Each survey took 7 to 9 seconds. During a survey of a million, a key took up to about a second.
- 25 odd numbers and separators (hex, `1D5`, 400 digits, huge exponents, no-break spaces), and file names with control characters.

### For the owner to decide
None of these breaks a rule in SPEC.md or NOTES.md. Those that could mislead most come first.
1. **Away from the origin, pulls that cancel can give a believable error, and change the advice.** The table has five stars on y = 0, at a middle x and at 0.3 and 0.4 to each side of it. The first file is `-0.3 0 / -0.2 0 / 0.1 0 / 0.4 0 / 0.5 0`. As written, star 3 has no net force in any of them. Rounding the file's decimals leaves it 3e-12 or 1e-11 of its pulls, which is over the 1e-12 that NOTES.md allows for "n/a". README.md's warning about the origin is only of ties, at millions of times the stars' spacing, and here thousands are enough.

   | Middle x | Star 3's error | Survey's worst | Advice |
   |-|-|-|-|
   | 0.1 or 1000.1 | n/a | 0.10% | θ = 0.60 |
   | 8000.1 | >9999% | >9999% | θ = 0.25 |
   | 26000.1 | 11.4% | 11.4% | θ = 0.25 |

2. **The heavy square hides the stars that the step is about.** Its lines cover any stars in their cells. In the opening scatter, 8 of star 1's 22 groups show none of their stars on their own step, such as steps 6 and 27. With `0 0 2 / 8 5 1 / 5 8 3`, stars 2 and 3 are missing from the map on steps 1 and 2, so the group of "2 stars" is a box with only its `+`. It looks deliberate, but neither README.md nor the help mentions it.
3. **`+` and then `-` can lose the student's square.** With `2 0 1 / 4 0 2 / 6 0 1`, go to step 3 of 5, and raise θ to 0.80. The square is now a group, at step 3 of 3. Press `-` to see it opened again, and the walk jumps to step 5 of 5. That follows from "a finished walk stays finished", though she never stepped to the end.
4. **Stage 1 counts stars at one place as if they were alone.** At level 1 of `0 0 / 0 0 / 8 8 / 7 7`, it says "A star that's alone in its square is settled. 2 stars still share one", and lists 2 as settled. All 4 share a square.
5. **Two lines can be cut short with 100,000 stars or fewer.** With `--stars 2000 --shape spiral --seed 12`, the map's title in stage 3 ends in "seed …". For the middle star of a steep cusp of 100,000, at θ = 0.05, stage 3 has "27,587 groups + 13,729 alone, 44,161 tes…".
