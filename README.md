# Near Stars and Far Clumps
Steps through the Barnes-Hut calculation of gravity on one star, in a terminal. It shows which distant groups are treated as single masses, and the error that each of those shortcuts adds.

    stet build                            # writes tmp/main
    tmp/main                              # 200 stars in clumps
    tmp/main --shape spiral --stars 5000 --seed 7
    tmp/main samples/self-pull.txt        # stars from a file

It needs a terminal of 80 by 24 or more, with a font that has braille. A larger one gives a sharper map. `--stars` goes up to 1,000,000, and a file has no limit.

## The four stages
1. **Tree.** The scatter is cut into nested squares, a level at a time.
2. **Walk.** Each step is one decision for the chosen star, `@`. A square of side s, whose center of mass is d away, is one mass if s/d < θ, and is opened otherwise. A group's force is shown beside the exact force from its members, and an opened square shows the shortcut that wasn't taken.
3. **Threshold.** Work and error are charted for every θ from 0 to 2, above the groups that add the most error.
4. **Survey.** Work and error are summed up for all the stars, with advice on the θ that keeps them within a budget.

| Keys | What they do |
|-|-|
| `1` `2` `3` `4` | Go to a stage |
| Space, the arrows, Home, End | Step forward and back |
| `p` | Play or pause |
| `+` `-` | Change θ by 0.05 |
| Enter | Go from one of the worst groups to its step in the walk, or from a star in the survey to its stage 3 |
| `b` `t` | In the survey: change the budget, take the advised θ |
| `w` `a` `s` `d`, `n`, `#`, a click | Choose a neighbor, the next star, one by number, or the one that's clicked |
| `z` `x` `c` | Zoom in, zoom out, follow the steps again |
| `g` `r` `]` `[` | Generate another shape, another seed, more stars or fewer |
| `?` `q` | Help, quit |

A tie opens the square. So that rounding can't break one, an s/d that's short of θ by less than a billionth of θ counts as a tie. s/d is shown rounded down, except that one that's short of the next shown value by less than a billionth of it reads as that value.

A force is m₁m₂/r², with G = 1 and no softening. An error is the length of the difference between two forces. It's given as a share of the group's own exact **pull**, and of the exact **net** force on the star. Errors point different ways, so their shares don't simply add. Work is the number of pulls that are worked out, against one for every other star. The tests of squares are counted separately.

## What opening a square avoided
A step that opens a square says "Shortcut not taken", at every θ, and shows what that shortcut would have given: the force of the square's stars as **one mass**, their **exact** force, and the **error**, each with its x, y and size. Below them is the error as a share of their exact pull and of the star's net force. If a higher θ makes the square a group, those are the group's forces. Until then they're in none of the sums, errors or counts of work.

A square that holds the chosen star has no such figures. As one mass it would make the star pull on itself, so no θ makes it a group.

## The survey
Up to 1,000 stars are all surveyed. Of N stars above that, the sample is numbers 1 + ⌊kN/1000⌋, for k from 0 to 999, and each of them still feels all the other stars. The survey runs while stage 4 is open, and shows only its count until it's whole. It covers every θ, so only other stars bring a new wait. On four cores 100,000 stars take about 8 seconds (25 on one, and 45 if they're all in very close pairs), and a million take a minute and a half.

- **The figures** are for the current θ. Each error is a share of that star's own net force. Of n errors, the pth percentile is the ⌈pn/100⌉th smallest, and the median is the 50th. A star with no net force counts in the work, but isn't among the errors or in the list.
- **The budget** goes round 1%, 0.1% and 10%. An error is over it if it's larger before rounding for display. It has no margin for ties, so an error that equals it on paper may count as over it.
- **The advice** is the highest θ whose 99th percentile isn't over the budget, along with that of every lower θ, since error doesn't always grow with θ. For a sample it says nothing of the stars that were left out.
- **The chart** has the 99th percentile for every θ. The current θ is yellow, and the bars over the budget are hatched.
- **The list** has the largest error first, and equal errors by number. On the map, `*` is a star over the budget, and `[ ]` is around the selected one.

## Files of stars
Each line has `x y` or `x y mass`, between spaces or commas, and all lines have the same columns. The mass is 1 if it's left out. `#` starts a comment, and the first line may be the header `x y` or `x y mass`. Stars are numbered from 1, in the file's order.

In a file with no header line, a comment line above the first star names the columns if it has just as many names as the stars have columns, and both x and y are among them, in upper or lower case. The file is then refused unless they're `x y`, `x y m` or `x y mass`, so `# x y z` and `# y x` are. Every other comment is ignored, and **a third column is otherwise always the mass**, even under `# x[kpc] y[kpc] z[kpc]`.

Any units will do, as long as each mass, and the size of each coordinate that isn't 0, is from 1e-50 to 1e50. With 100,000 stars the slowest key takes about a third of a second. If they're all in very close pairs, it takes up to 2 seconds and 2 GB. With a million, choosing a star takes about a second, and memory reaches 1.7 GB.

## What's proved
For any stars, any chosen star and any threshold:
- Dividing a square never loses a star or repeats one, and each star lies within every square that lists it.
- A square's mass is the sum of its members' masses, and its center of mass is the average of their places, weighted by mass.
- The walk's steps count every other star exactly once, alone or in one group, and never count the chosen star.
- A step accepts a square as a group only if s/d is short of θ by a billionth of θ or more, and the square doesn't hold the chosen star. A step opens a square only if one of those is false. The step records the s, d and θ that decided it.
- The walk tests every square of several stars that it reaches, and goes into each one that it opens.
- A star alone adds its own pull, with no error. A group adds the pull of its mass from its center. Its exact force is the sum of its members' pulls, and its error is the difference. An opened square and the chosen star's own step add no force and count no star.
- An opened square has a shortcut that wasn't taken just when it doesn't hold the chosen star. Its three forces are, to the last bit, those of the group that the square is at any other θ that makes it one.
- The sums so far and the totals add up just the steps' own forces, errors and counts, and nothing of a shortcut that wasn't taken. A total always counts one star fewer than there are.
- The list of the worst has every group once and nothing else, and no group comes just before one with a larger error.
- The totals behind the charts are those sums at each threshold, for the current star and tree. The tree and its levels are never left over from other stars.
- Each error and count of pulls in the survey's list is the one that stage 3 has for that star at that θ, to the last bit. The list has each surveyed star that has a net force once, and the work adds up the pulls of all the surveyed stars.
- The survey has results just when all of its stars are done. They're for the current stars, and the ones that the pane is given are for the current θ.
- The percentiles are those of the listed errors, and the count over the budget is of those errors too.
- At the advised θ, and at every lower one, at least 99% of the surveyed stars that have a net force are within the current budget. At the next higher θ, if there is one, they aren't. There's advice just when the survey is whole and some surveyed star has a net force.

### Where the proofs stop
- **At the screen.** They're about the numbers that the panes and the map are drawn from, and not about the drawing.
- **At one pull.** They say which pulls are added. That a pull is m₁m₂/r² toward its source is only tested.
- **At the survey's choices.** Which stars are in the sample, the order of the list, the three budgets' values and the θ that `t` sets are only tested.
- **At rounding.** Sums, averages and differences are those of 64-bit floats, taken in a fixed order. No proof says how far they are from the true values. So a group's error includes the rounding of its center of mass. So does an opened square's, where it can show in the figures once s/d is about 1e12. A tie can still be broken where rounding moves s/d by more than a billionth, as it can for stars that are millions of times farther from the origin than from each other.
- **At a crash.** They cover the calls that return. Indexes, counts and the ranges of masses and coordinates are checked at run time.

## What's only tested
- Every step's decision, forces and sums, against a plain Barnes-Hut that's written separately, in src/model.tests. Total forces are also compared with a direct sum.
- The shape of the tree: that the outermost square is the smallest, that squares are halved until their stars part, which way a star on a line goes, and the counts for each level.
- The shares of error and of work saved, and when a share is "n/a".
- The screen. For three scatters, at every step, the panes' numbers, the charts' bars and each cell of the map are compared with that plain version. Ties and stars at one place have cases that are worked out by hand.
- That an opened square says that its shortcut wasn't taken, and what it shows where rounding puts its center of mass on the chosen star.
- That an error has its bar unless the pane says why not, and that the advice to raise θ is shown just when it would bring a group.
- That small examples on a line are decided and shown as exact fractions say, ties included.
- The survey's figures, advice, chart, list and map, against that plain version, and with cases whose answers are known. That it only runs in its own stage, and that with 100,000 stars it ends within a minute while keys answer within a second.
- That s/d reads as below θ just when the test passes, what each key and click does, and that no keys leave old results on the screen.
- That the chosen star is always on the map, and that a pane cuts no number short. A count of over a million stars can be cut, and then ends in "…".
- Reading files and the comments that name their columns, generating stars, and that the program doesn't crash.
