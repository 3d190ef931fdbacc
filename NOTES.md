# Notes

## Open questions
- **Which boats are "committed" to a pattern?** The spec doesn't say. Here they are all the boats
  that the pattern's arms hold or are due to catch.
- **How many arms and boats are there, and how high is a throw?** The spec gives no numbers. The
  server's sizes are 26 arms (A to Z), 234 boats and typed heights of up to 99.

## Rules that must always hold
1. I am never due to catch two boats on the same beat. A throw that would cause that is refused,
   and a refused throw changes nothing.
2. No boat is lost or doubled: each one is held, flying or afloat.
3. A boat comes down to the arm that I chose, after just as many beats as I chose.
4. A pattern is accepted only if it can repeat forever, with exactly the boats committed to it.
5. When someone joins, leaves or wants a new pattern, connecting throws get us there without a
   collision.
6. The passengers cheer for a pattern that they haven't seen, and not for one that they have.
