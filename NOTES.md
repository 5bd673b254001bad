# Notes

## Open questions about the spec
- **Do ages count toward the score?** The spec scores changes alone, so they don't. Ages order the
  drawer, date each change and give a rough clue. No tree is refused because of them.
- **What did the first ancestor look like?** The spec doesn't say, so it may have had any traits,
  at no cost. To assume that it had none would count changes that the fossils don't require.
- **Does a trait that's gained and then lost "evolve twice"?** Yes: a loss is a change like a gain.
  A hint says which of the two each change is.
- **What is par?** The score of the tree along which the drawer's creatures were made to evolve.
  A better tree may exist, which is how par can be beaten.

## Rules that must always hold
1. My score is the exact minimum number of changes that my tree needs.
2. The changes that I'm shown explain my fossils, and there are as many as my score says.
3. A trait that's missing from a fossil never counts as an absent one.
4. Every fossil appears exactly once, whatever I join, move, cut or undo.
5. Any tree of all the fossils that meets or beats par wins, and nothing else does.
6. Every drawer can be won.
7. A hint only names a trait that my tree makes evolve at least twice, and I get one if there is one.
