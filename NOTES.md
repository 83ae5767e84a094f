# Notes

## Open questions about the spec
- **Which test of size against distance?** The classic one: s/d < θ, where s is the square's side and d runs from the chosen star to the square's center of mass. A tie opens the square.
- **What if a square passes the test but holds the chosen star?** That can happen once θ is above 0.7. The square is opened anyway, or the star would pull on itself.
- **What do two stars at the very same place do to each other?** The spec has no softening, so their pull has no direction. Each is counted, with a force of zero.
- **Worst approximations of what?** Of the chosen star's groups, since the spec is about one star. They're ranked by the length of the error that each adds to its force.

## Rules that must always hold
1. Every other star contributes exactly once, alone or within one group.
2. A star never pulls on itself, alone or within a group.
3. A square is accepted as a group only when it passes the test that's on the screen.
4. The exact force beside a group is the sum of its members' pulls, and the groups' errors add up to the whole error.
5. What's on the screen is for the star and the threshold that it names, never for earlier ones.
6. A file's stars are all loaded as written, or the file is refused with the line at fault.
