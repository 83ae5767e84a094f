# Near Stars and Far Clumps
This terminal program is for a student who wants to understand the shortcut inside a galaxy simulation. To find the gravity on one star exactly, you add up a pull from every other star. The Barnes-Hut method saves most of that work: it divides the stars into nested squares, and treats a square that's far enough away as a single mass. The program steps through those decisions for one star in a flat scatter, and shows the error that each shortcut adds.

## A first walk
You need a terminal of 80 by 24 or more, with a font that has braille. A larger one gives a sharper map. From this folder, build the program and open a file of four stars:

    stet build
    tmp/main samples/self-pull.txt

The program starts on star 1, with the threshold θ at 0.50. Press `2` to begin that star's walk, and then Space to take a step. The screen now shows this:

```
 1 Tree  2 Walk  3 Threshold  4 Survey    #1  θ = 0.50  saved 66.6%  error 0.50%
╭ 4 stars · self-pull.txt ───────────╮ Step 2 of 3 ─────────────────────────────
│                                    │ 3 stars, s=5.000, d=13.40
│ ┌────────────────┏━━━━━━━━━━━━⢀━━━⠁│ s/d = 0.373 < θ = 0.50: passes
│ │                ┃            ⢀⠄+ ┃│ Far enough: treat it as one mass.
│ │                ┃          ⢀⠄  ⠄ ┃│ force             x          y       size
│ │                ┃         ⠄      ┃│ one mass     0.3969     0.3907     0.5569
│ │                ┃      ⠠⠐⠁       ┃│ exact        0.3995     0.3917     0.5595
│ │                ┃    ⢀⠐⠁         ┃│ error     -0.002586  -0.001031   0.002784
│ │                ┃  ⢀⠂⠁           ┃│ 0.50% of its pull, 0.50% of the net
│ │                ┃⢀⠄              ┃│ decision           stars     s/d   error
│ ├───────────────⡀┗━━━━━━━━━━━━━━━━┛│ open own               4   0.753
│ │             ⡀⠐ │                ││  group                 3   0.373   0.50%
│ │           ⠠⠐   │                ││  itself
│ │         ⠠⠂⠁    │                ││
│ │       ⢀⠂       │                ││
│ │     ⡀⠂         │                ││
│ │   ⡀⠈           │                ││
│ │ ⡀⠈             │                ││
│ ⠠⠂               │                ││ So far 3 of 3 in 1 pull ─────────────────
│ @────────────────┴────────────────┘│ tree         0.3969     0.3907     0.5569
│@ star ⠪ to do ⠪ alone ⠪ grouped    │ exact        0.3995     0.3917     0.5595
╰────────────────────────────────────╯ error     -0.002586  -0.001031   0.002784
? help  space step  p play  + - θ  wasd star  g generate  q quit
```

The chosen star is `@`. The heavy square holds the other three stars, and `+` is their center of mass. The square's side, s, is 5, and the distance from `@` to `+`, d, is 13.40. Since s/d is less than θ, the square passes the test and becomes a **group**, which counts as one mass. It pulls with a force of 0.5569, where its three stars really pull with 0.5595. So one pull does the work of three, and the top line says that this saves 66.6% of the work for an error of 0.50%.

Now press `-` three times. The same step reads "s/d = 0.373 ≥ θ = 0.35: fails" and "Open it: too wide for its distance." To **open** a square is to go on to the smaller squares inside it. Press `q` to quit.

With no file, the program generates stars. The shape is `clumps`, `spiral` or `even`, and `--stars` takes any count from 1 to 1,000,000. A file may have any number of stars.

    tmp/main                              # 200 stars in clumps
    tmp/main --shape spiral --stars 5000 --seed 7

## What the figures mean
- A **force** between two masses is m₁m₂/r², with G = 1 and no softening.
- An **error** is the length of the difference between a shortcut's force and the exact one. It's given as a share of the group's own exact **pull**, and of the exact **net** force on the star. Errors point different ways, so their shares don't simply add. A share reads "n/a" if there's no force to compare with.
- **Work** is the number of pulls that are worked out, against one for every other star. The tests of squares are counted separately.

## The four stages
1. **Tree.** The scatter is cut into nested squares, a level at a time.
2. **Walk.** Each step is one decision for the chosen star. A square is a group if s/d < θ, and is opened otherwise, so a tie opens it. A group's force is shown beside the exact force from its members.
3. **Threshold.** Work and error are charted for every θ from 0 to 2, above the groups that add the most error.
4. **Survey.** Work and error are summed up for all the stars, with advice on the θ that keeps them within a budget.

| Keys | What they do |
|-|-|
| `1` `2` `3` `4` | Go to a stage |
| Space, the arrows, Home, End | Step forward and back |
| `p` | Play or pause |
| `+` `-` | Change θ by 0.05 |
| Enter | Go from one of the worst groups to its step in the walk, or from a star in the survey to its stage 3 |
| `b` `t` | In the survey: change the budget, take the advised θ |
| `w` `a` `s` `d`, `n`, `#`, a click | Choose a neighbor, the next star, one by number, or the one that's clicked |
| `z` `x` `c` | Zoom in, zoom out, follow the steps again |
| `g` `r` `]` `[` | Generate another shape, another seed, more stars or fewer |
| `?` `q` | Help, quit |

## What opening a square avoided
A step that opens a square says "Shortcut not taken", at every θ, and shows what that shortcut would have given: the force of the square's stars as **one mass**, their **exact** force, and the **error**, each with its x, y and size. Below them is the error as a share of their exact pull and of the star's net force. If a higher θ makes the square a group, those are the group's forces. Until then they're in none of the sums, errors or counts of work.

A square that holds the chosen star has no such figures. As one mass it would make the star pull on itself, so it's always opened, even if it passes the test, as it can once θ is above 0.7. The pane says why.

## The survey
Up to 1,000 stars are all surveyed. Above that, 1,000 are picked as if by chance, and each of them still feels all the other stars. **Rare stars can still be missed:** in a large file, a sample has none of a kind that's one star in a thousand about a third of the time.

The survey runs while stage 4 is open, and shows only its count until it's whole. Leaving pauses it, and coming back goes on from there. It covers every θ, so only other stars bring a new wait.

- **The figures** are for the current θ. Each error is a share of that star's own net force. Of n errors, the pth percentile is the ⌈pn/100⌉th smallest, and the median is the 50th. A star with no net force counts in the work, but isn't among the errors or in the list.
- **The budget** goes round 1%, 0.1% and 10%. An error is over it if it's larger before rounding for display. It has no margin for ties, so an error that equals it on paper may count as over it.
- **The advice** is the highest θ whose 99th percentile isn't over the budget, along with that of every lower θ, since error doesn't always grow with θ. For a sample it says nothing of the stars that were left out.
- **The chart** has the 99th percentile for every θ. The current θ is yellow, and the bars over the budget are hatched.
- **The list** has the largest error first, and equal errors by number. On the map, `*` is a star over the budget, and `[ ]` is around the selected one.

## Files of stars
Each line has `x y` or `x y mass`, between spaces or commas, and all lines have the same columns. The mass is 1 if it's left out. `#` starts a comment, and the first line may be the header `x y` or `x y mass`. Stars are numbered from 1, in the file's order.

In a file with no header line, a comment line above the first star names the columns if it has just as many names as the stars have columns, and both x and y are among them, in upper or lower case. The file is then refused unless they're `x y`, `x y m` or `x y mass`, so `# x y z` and `# y x` are. Every other comment is ignored, and **a third column is otherwise always the mass**, even under `# x[kpc] y[kpc] z[kpc]`.

Any units will do, as long as each mass, and the size of each coordinate that isn't 0, is from 1e-50 to 1e50. The origin can be anywhere.

## What's proved
The compiler proves these rules when you run `stet prove`. They hold for any stars, any chosen star and any θ, within the limits that follow them.

**The tree**
- Dividing a square never loses a star or repeats one, and a square's stars all lie within it.
- A square's mass is the sum of its stars' masses, and its center of mass is the average of their places, weighted by mass.

**The walk**
- Every other star counts exactly once, alone or in one group. The chosen star never counts.
- The walk tests every square of several stars that it reaches, and goes into each one that it opens.
- A square is a group just when it doesn't hold the chosen star, and s/d is short of θ by a billionth of θ or more. The step keeps the s, d and θ that decided it.
- A star alone adds its own pull, with no error. A group adds the pull of its mass from its center. Its exact force is the sum of its stars' pulls, and its error is the difference.
- Every opened square has a shortcut that wasn't taken, unless it holds the chosen star. If another θ makes the square a group, the group has the same three forces, to the last bit.
- The sums so far and the totals add up the steps and nothing else. Opening a square counts as one test, and adds no force, error or pull.
- Stage 3 lists every group once, with the largest error first. The totals behind its charts are those of the chosen star's walk at each θ.
- The tree, the walk and the survey are never left over from other stars.

**The survey**
- Up to 1,000 stars are all surveyed. Of more, just 1,000 are. No star is picked twice.
- There are no results until every surveyed star is done. The figures and the list are for the current θ.
- Each surveyed star that has a net force is listed once, with the error and the pulls that stage 3 has for it, to the last bit. The work adds up the pulls of all the surveyed stars.
- The percentiles and the count over the budget are those of the listed errors.
- At the advised θ, and at every lower one, at least 99% of the listed stars are within the budget. At the next higher θ, if there is one, fewer than 99% are. A finished survey gives advice unless its list is empty.

### Where the proofs stop
- **At the screen.** The proofs are about the numbers behind the panes and the map, and not about how those are written or drawn.
- **At one pull.** They say which pulls are added. That a pull is m₁m₂/r² toward its source is only tested.
- **At where squares are cut.** They hold wherever the dividing lines are, and whichever side a star on one goes to. That it goes east or north is only tested.
- **At the percentages.** Turning an error into a share of a force, deciding that a star has no net force, and the share of work saved are only tested. The survey's errors and its advice rest on the first two.
- **At the survey's choices.** That the sample follows its rule, and gives each kind of star its share, is only tested. So are the order of the list, the three budgets' values and the θ that `t` sets. Nothing is proved of the stars that a sample leaves out.
- **At rounding.** The arithmetic is that of 64-bit floats, and no proof says how far it is from the true values. A shortcut's error includes the rounding of its center of mass, which can show for an opened square once s/d is about 1e12.
- **At the file.** They start from the stars as they're loaded. That moving the origin keeps their offsets from each other is only tested.
- **At a crash.** They don't rule one out. Indexes, counts and the ranges of masses and coordinates are checked as the program runs. That θ = 0 meets the budget is checked each time that advice is given.

## What's only tested
`stet test --scripts` runs the tests. Many compare the program with a plain Barnes-Hut that's written separately, in src/model.tests. They check these things on some inputs, but nothing proves them for all:
- Every step's decision, forces and sums match the plain version's, and total forces match a direct sum.
- The outermost square is the smallest that holds the stars, squares are halved until their stars part, and each level's counts are right. A star on a dividing line goes the right way, in whole numbers and in decimals, down to level 30.
- Stars in decimals, with other origins and units, have the decisions and the "n/a" that they have in small whole numbers.
- The shares of error and of work saved are right, and a share is "n/a" when it should be.
- For three scatters, at every step, the panes' numbers, the charts' bars and each cell of the map match the plain version's. Ties and stars at one place match cases that were worked out by hand.
- A heavy square of ten stars or fewer shows each of them, and no other star breaks a heavy square's lines.
- An opened square says that its shortcut wasn't taken, and shows no false force where rounding puts its center of mass on the chosen star.
- An error has its bar unless the pane says why not, and the advice to raise θ is shown just when it would bring a group.
- Small examples in whole numbers, on a line, are decided and shown as exact fractions say, ties included.
- The survey's figures, advice, chart, list and map match the plain version's, and cases whose answers are known. It only runs in its own stage, and with 100,000 stars it ends within a minute while keys answer within a second.
- The s/d on the screen reads as below θ just when the test passes.
- Each key and click does its job, changing θ keeps the walk's place, and no keys leave old results on the screen.
- The chosen star is always on the map, and a pane cuts no number short for up to a million stars.
- Files and the comments that name their columns are read as described, stars are generated as asked, and the program doesn't crash.

## Fine print and limits

### Ties and dividing lines
So that rounding can't break a tie, an s/d that's short of θ by less than a billionth of θ counts as a tie. s/d is shown rounded down, except that one that's short of the next shown value by less than a billionth of it reads as that value.

A star on a dividing line goes east or north. Decimals can't be held exactly, so one that's short of a line by less than 1e-14 of the outermost square's side counts as on it, and the line moves to meet it. From level 30 down, the margin is 1e-5 of the divided square's own side, and rounding can outgrow it.

### The origin and the units
If no star's x is nearer to 0 than to the median x, the program subtracts that median from every x, in decimals, and likewise for y. A walk's decisions and its "n/a" then don't depend on the origin or the units, within these limits:
- A coordinate is taken as written up to 15 significant digits. An axis isn't moved if a star would be left nearer to 0 than 1e-50, without being at 0.
- A star with no net force reads "n/a" if its nearest neighbor is at least 1/300 of the outermost square's side away. In a tighter clump, rounding can leave it a force, and an error that means nothing. To avoid that, put the file's origin on that star.
- In a square whose side is under about a millionth of the outermost one's, rounding can turn a tie into a group. From level 30 down, it can put a star on the wrong side of a line.

### The screen
In stages 2 and 3, a heavy square of ten stars or fewer shows each of them, unless a mark such as `@` or `+` is in its cell. A star on the square's edge takes the line's place there, on an amber background. Stars that are closer than a braille dot share one, so zoom in or use a larger terminal to part them.

Stage 1 counts stars at one place as settled, as if each were alone, though they still share a square.

A line that doesn't fit ends in "…", and a count of over a million stars can be cut in that way. Two lines can be cut short even with 100,000 stars or fewer: the map's title, which may lose its seed, and stage 3's counts, as in "27,587 groups + 13,729 alone, 44,161 tes…".

### The survey's sample
The sample depends only on the number of stars. Start with r = 1, and take the stars in order. For each, replace r by 48,271 r mod 2,147,483,647. Pick the star if r mod L is less than the number still to be picked, where L counts this star and those after it. Of 2,500 stars, that picks numbers 1, 5, 7, 16, 17 and so on.

### Time and memory
With 100,000 stars the slowest key takes about a third of a second. If they're all in very close pairs, it takes up to 2 seconds and 2 GB. With a million, choosing a star takes about a second, and memory reaches 1.7 GB.

On four cores, a survey of 100,000 stars takes about 8 seconds (25 on one, and 45 if they're all in very close pairs), and one of a million takes a minute and a half.
