# Notes

## Open questions
- **Is an ambiguity code such as R (A or G) a "known letter"?** The spec doesn't say. Here only A, C, G, T and U are known. But a plant marked R may well carry a G, so it stops a column from separating its group from one that has G. That errs toward missing a marker, and never toward offering a false one. N, ? and dashes say nothing, and stop nothing.
- **Can a dash be the usual letter?** The spec calls dashes missing letters, so they get no vote, and a stretch that only one group lacks doesn't separate the groups.
- **Where do the named groups come from?** The spec doesn't say. They come from a second file, or from a piece of text that the plants' names share.

## Rules that must always hold
1. A plant's own positions never count its dashes.
2. Going from a plant's position to a column and back gives the same position.
3. A column separates two groups only if both have known letters there and share none.
4. Jumping to the next separating column never skips one.
5. The consensus is the commonest known letter, and a tie is shown as a tie, never as one winner.
6. Dimming never hides a letter that differs from the consensus.
7. Every letter on the screen is beside its own plant's name and under its own column.
