# Notes

## Open questions
- **Which rows are merged?** The spec says "equivalent rows" without saying which way the table
  lies. Here a row is a test, and two rows are equivalent if they catch exactly the same bugs.
- **Is running into a limit a catch?** Here it is: a test that passes on the original, and doesn't
  finish with a bug, has noticed the bug. So a bug that only makes the code much slower can count as
  caught.
- **Must the smaller suite be the smallest?** The spec only asks that no test can be dropped from
  it, so it isn't always the smallest possible.

## Rules that must always hold
1. The smaller suite catches every bug that my full suite caught.
2. If I drop any test from the smaller suite, I lose at least one bug.
3. Each altered version of my module has exactly one change.
4. A test that fails on my original code earns no credit.
5. The bugs listed as uncaught are exactly those that none of my tests caught.
6. Tests are only called the same if they catch exactly the same bugs.
7. No bug, even an endless loop, hangs the command or touches my files.
