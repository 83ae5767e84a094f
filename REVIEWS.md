# Reviews

## 2027-01-08, at 492dc5c
A slash separates a file's lines. Each case is on star 1 at θ = 0.50 unless it says otherwise.

### What I tried
All of it was on the built program, in a terminal.
- 1,038 small files against a separate Barnes-Hut in exact fractions: each step's decision, forces, shares and sums, the shortcuts that weren't taken, and the survey's work, median, worst and advice. Whole numbers, mirrored stars, stars at one place and random ones at scales from 1e-40 to 1e40 all agreed. 59 files differed, and all of them were written in tenths (see the bug).
- 248 files with coordinates and masses at the limits, under random keys, clicks and resizes down to 1 by 1. Nothing crashed.
- About 40 odd files (headers, comments, encodings, decimal commas, a line cut short), bad options and pipes.
- 100,000 stars at one place, on a line, on a grid, with a far outlier and in close pairs, and a million generated. The times were about those that README.md gives.

### Bug: a star on a dividing line can go south or west, if the file has decimals
- **Input:** `0 0 / 1 0.1 / 1 0.2`, in stage 2.
- **Right answer:** The outermost square is centered on the stars, so its dividing line is y = 0.1, and star 2 is on it. That's so of the loaded floats too, as the float 0.2 is just twice the float 0.1. NOTES.md says that such a star belongs to the north. So stars 2 and 3 share the northeast square, which is a group at s/d = 0.494. The walk has 3 steps, with "saved 50.0%" and "error 0.36%". The same stars in other units, `0 0 / 10 1 / 10 2`, give just that.
- **What it did:** It put star 2 in the southeast. The walk has 4 steps and no group, with "saved 0.0%" and "error 0%". The tree ends at level 1, where it should end at level 4.

It reaches the advice as well. Take the 81 stars of a 9 by 9 grid, with x as the outer loop. The first row is the right answer for both, since only the units differ.

| x and y | Star 1's error | Survey's pulls | Worst error | Advice |
|-|-|-|-|-|
| 0, 1, … 8 | 0.84% | 2,991 | 11.4% | θ = 0.20 |
| 0, 0.1, … 0.8 | 3.90% | 2,528 | 20.3% | θ = 0.25 |

The figures are true of the tree that was built, and SPEC.md's rules hold. It's the student who checks a small example by hand, or changes a grid's units, who gets another answer with no warning.

### For the owner to decide
README.md names each of these gaps, and each could mislead a user.
1. **The sample can miss a whole kind of star.** Of 2,000 stars it takes just the odd numbers. I alternated members of close pairs with lone stars. With the pairs on the odd lines, the survey has "worst <0.001%" and advises θ = 2.00. With the same stars on swapped lines, it has 510 of 1,000 over the budget and advises θ = 0.20. The pane says only that it's a sample.
2. **Columns that are named in a comment can be misread with no warning.** `# x[kpc] y[kpc] z[kpc] / 1 2 3 / 4 5 6` loads z as the mass, and so does `# columns: x y z`. Under `# mass[Msun] x[pc] y[pc]`, the mass is loaded as x and y as the mass.
3. **Far from the origin, a tie can make a group.** At θ = 0.60, `0 0 / 0.4 0 / 0.6 0` opens stars 2 and 3 at s/d = 0.600. With 100000000 added to each x, the pane has "s=0.3000, d=0.5000" above "s/d = 0.599 < θ = 0.60: passes", and the error goes from 0% to 11.4%. Such files should be rare.
4. **An opened square can show an error that's only rounding.** On star 3 of `-1 0 1e-30 / -1e-14 0 1 / 0 0 1 / 1 0 1`, step 2 gives 0.16% where the true share is under 0.001%. It takes an s/d of 1e12 or more, so it's rarer still.
