# Notes

## Open questions about the spec
None.

## Rules that must always hold
1. Every other star contributes exactly once, alone or within one group.
2. A star never pulls on itself, alone or within a group.
3. A square is accepted as a group only when it passes the test that's on the screen, and the s/d that's shown reads as below θ just when the test passes.
4. The exact force beside a group is the sum of its members' pulls, and the groups' errors add up to the whole error.
5. What's on the screen is for the star and the threshold that it names, never for earlier ones.
6. A file's stars are all loaded as written, or the file is refused with the line at fault.
7. A square surrounds its members, and its mass and center of mass are theirs.
8. A star's error and pulls in the survey are just those that stage 3 shows for it at that θ.
9. At the advised θ, and at every lower one, at least 99% of the surveyed stars that have a net force are within the budget.
10. The survey's results are for the stars, θ and budget on the screen, and never come from an unfinished survey.
11. If raising θ makes an opened square a group, the group's three forces are the ones that were shown when it was opened.
12. A shortcut that wasn't taken adds nothing to any force, error or count of work.
13. No star is surveyed twice, the same stars always get the same sample, and no repeating order of lines hides a kind of star from it.
14. Within README.md's limits, a walk's decisions and its "n/a" don't depend on the origin or the units.
15. Changing θ keeps an unfinished walk on its square or star, or on the group that takes it in.

## Other rules
- The test is s/d < θ, where s is the square's side and d runs from the chosen star to the square's center of mass. A tie opens the square, and README.md gives its margin.
- A square that holds the chosen star is always opened, even if it passes the test, as it can once θ is above 0.7. It shows no figures for a shortcut, and the pane says why.
- Any other square that's opened shows the shortcut that wasn't taken, at every θ. Its numbers are written as a group's are, and a share is "n/a" in the same cases.
- Where rounding puts an opened square's center of mass on the chosen star, or so near that its force overflows, the pane gives the exact force and says that the pull as one mass can't be worked out.
- Two stars at the very same place pull on each other with no force. Each is still counted.
- Stage 3 ranks the chosen star's groups, by the length of the error that each adds to its force.
- The outermost square is the smallest that holds all the stars, centered on them. If they're all at one place, its side is 1.
- A star on a dividing line belongs to the east or the north of it, and README.md gives its margin. The walk goes depth first: northwest, northeast, southwest, southeast.
- A square with one star isn't tested, and an empty one isn't a step.
- Stars at one place, or too close for a 64-bit float to divide their square, share a last square. It's tested like any other, and if it's opened they count one by one.
- From 1,000 up, s/d is rounded to the nearest value whose digits fit. The share of work saved is rounded down.
- An error's share is "n/a" when the exact force is zero, or is under 1e-12 of the stars' own pulls that make it up. Where that's so of the net force, a sentence that says so stands in place of the error's bars, even if there are no groups. The chart of work and the list of worst groups stay.
- Where "So far A of B in C pulls" is too long for the pane, it reads "So far A of B: C pulls".
- Where there are no groups, stage 3 says so. It adds "Press + to raise θ" only if some higher θ gives the chosen star a group.
- The survey only runs while stage 4 is open. Leaving pauses it, and coming back goes on from there. Other stars start it again.
- A surveyed star has no net force at a θ just when stage 3 gives its error there as "n/a". A θ at which no star has one meets any budget.
- In the survey's list, errors within a billionth of each other are equal, so that stars that mirror each other go by number.
- The list keeps its place when the budget, the chosen star or the stage changes, and when `t` finds θ already at the advice.
- The survey's chart runs from 0.001% to 100%, as stage 3's does. An error beyond either end is drawn at that end, and 0% has no bar.
- The survey's map has a zoom of its own, which starts on the whole field each time the stage is opened. Like the others, it zooms in on the chosen star.
- The top line gives the chosen star's work and error in every stage, even during a survey. Where it wouldn't fit, the third tab reads "3 θ".
- The program starts on star 1, with θ = 0.50.
- A walk is finished once the student steps or plays to its last step, or steps forward while on it, until she leaves that step. A change of θ never finishes it, and Enter on a group in stage 3 leaves it unfinished, even at its last step.
- Choosing another star starts the walk again. A finished walk stays finished for another star or θ.
- Once a group has taken in the walk's step, lowering θ stays on that group's square.
- A click chooses the star in that cell that's nearest to its middle. A click on an empty cell chooses the nearest of all.
- Generating other stars keeps the stage, θ and the budget. From a loaded file `g` goes to clumps, whatever `--shape` says. It comes back round to the file, and `r`, `]` and `[` do nothing while it's shown. `]` and `[` go from 2 to 100,000 stars, and `--stars` takes any count from 1 to 1,000,000. A file may have any number.
- A comment can name a file's columns, as README.md says. Its names start after its leading `#`s, and end at any later `#`. If several comments name the columns, each has to be an accepted header, and the first that isn't is the line at fault. A first line with no number is a header line, even one that's refused.
- A file is UTF-8, and its lines end with LF or CR LF. Each number in it is rounded to the nearest 64-bit float, and a far origin is then moved as README.md says. Of an even number of stars, the median is the higher of the middle two.
- A file or an option that's refused ends the program with code 2, before the screen opens.
