# Notes

## Open questions about the spec
None.

## Rules that must always hold
1. Every other star contributes exactly once, alone or within one group, and a star never pulls on itself.
2. A square is accepted as a group only when it passes the test that's on the screen, and the s/d that's shown reads as below θ just when the test passes.
3. A square surrounds its members, and its mass and center of mass are theirs.
4. The exact force beside a group is the sum of its members' pulls, and the groups' errors add up to the whole error.
5. A shortcut that wasn't taken adds nothing to any force, error or count of work. If raising θ makes its square a group, the group's three forces are the ones that were shown.
6. What's on the screen is for the stars, chosen star, θ and budget that it names. It's never left over from earlier ones, and no result comes from an unfinished survey.
7. Changing θ keeps the student's place in the walk.
   - An unfinished walk stays on its square or star, or moves to the group that takes it in. Lowering θ then stays on that group's square. Choosing another star starts it again.
   - A finished walk stays finished, for another θ or another star.
   - A walk is finished once she steps or plays to its last step, or steps forward while on it, until she leaves that step. A change of θ never finishes it, and Enter on a group in stage 3 leaves it unfinished, even at its last step.
8. A star's error and pulls in the survey are just those that stage 3 shows for it at that θ. It has no net force there just when stage 3 gives its error as "n/a".
9. At the advised θ, and at every lower one, at least 99% of the surveyed stars that have a net force are within the budget. A θ at which no star has one meets any budget.
10. No star is surveyed twice, the same stars always get the same sample, and no repeating order of lines hides a kind of star from it.
11. A file's stars are all loaded as written, or the file is refused with the line at fault.
12. Within README.md's limits, a walk's decisions and its "n/a" don't depend on the origin or the units.

## Other rules

### The tree and the walk
- The outermost square is centered on the stars. If they're all at one place, its side is 1.
- The walk goes depth first: northwest, northeast, southwest, southeast. A square with one star isn't tested, and an empty one isn't a step.
- Stars at one place, or too close for a 64-bit float to divide their square, share a last square. It's tested like any other, and if it's opened they count one by one.
- Two stars at the very same place pull on each other with no force. Each is still counted.

### The screen
- An error's share is "n/a" when the exact force is zero, or is under 1e-12 of the stars' own pulls that make it up. Where that's so of the net force, a sentence that says so stands in place of stage 3's bars of error, even if there are no groups. The chart of work and the list of worst groups stay.
- A shortcut that wasn't taken has its numbers and its "n/a" written as a group's are. Where rounding puts its center of mass on the chosen star, or so near that its force overflows, the pane gives the exact force and says that the pull as one mass can't be worked out.
- From 1,000 up, s/d is rounded to the nearest value whose digits fit. The share of work saved is rounded down.
- Where "So far A of B in C pulls" is too long for the pane, it reads "So far A of B: C pulls".
- Where there are no groups, stage 3 says so. It adds "Press + to raise θ" only if some higher θ gives the chosen star a group.
- The charts of error, in stages 3 and 4, run from 0.001% to 100%. An error beyond either end is drawn at that end, and 0% has no bar.
- The top line gives the chosen star's work and error in every stage, even during a survey. Where it wouldn't fit, the third tab reads "3 θ".
- In the survey's list, errors within a billionth of each other are equal, so that stars that mirror each other go by number.

### Keys and clicks
- The survey's list keeps its place when the budget, the chosen star or the stage changes, and when `t` finds θ already at the advice.
- The survey's map has a zoom of its own, which starts on the whole field each time the stage is opened. Like the others, it zooms in on the chosen star.
- A click chooses the star in that cell that's nearest to its middle. A click on an empty cell chooses the nearest of all.
- Generating other stars keeps the stage, θ and the budget. `]` and `[` go from 2 to 100,000 stars.
- From a loaded file `g` goes to clumps, whatever `--shape` says. It comes back round to the file, and `r`, `]` and `[` do nothing while that's shown.

### Files and options
- A file is UTF-8, and its lines end with LF or CR LF. Each number in it is rounded to the nearest 64-bit float before a far origin is moved. Of an even number of stars, the median is the higher of the middle two.
- A first line with no number is a header line, even one that's refused.
- A comment's names for the columns start after its leading `#`s, and end at any later `#`. If several comments name the columns, each has to be an accepted header, and the first that isn't is the line at fault.
- A file or an option that's refused ends the program with code 2, before the screen opens.
