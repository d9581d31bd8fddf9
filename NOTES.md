# Notes

## Open questions
- **Should case decide between plants named `Oak` and `oak`?** Names are compared as searches compare them, so both are whole matches, and `/oak` and Enter goes to whichever is earlier in the file. The alternative is to put the one that's spelled exactly as typed first.

## Rules that must always hold
1. A plant's own positions never count its dashes.
2. Going from a plant's position to a column and back gives the same position.
3. A column separates two groups only if both have known letters there and share none.
4. Jumping to the next separating column never skips one.
5. The consensus is the commonest known letter, and a tie is shown as a tie, never as one winner.
6. Dimming never hides a letter that differs from the consensus.
7. At either width of the names, every letter on the screen is beside its own plant's name and under its own column.
8. No two groups from a file have names that a search can't tell apart.
9. Typing a plant's whole name under `/`, or a group's under `1` or `2`, and then Enter, gives one of that name.

## Other rules
- Letters may be in either case, and are shown in capitals. The IUPAC codes, ? and - are accepted. Anything else, such as a protein's letters or a dot, is refused with its line, and so are sequences of unequal length.
- In either file, lines may end in LF, CR LF or CR. A name or a line of the groups file that isn't UTF-8 is read as Latin-1. In another old encoding its letters look wrong, but different names stay different.
- Only A, C, G, T and U are known letters. But a plant marked R (A or G) may well carry a G, so an ambiguity code stops a column from separating its group from one that has one of its letters, or a code that may be one. N, ? and dashes stop nothing.
- Dashes are missing letters. They don't vote or separate groups, and they don't lower a plant's bar.
- T and U are the same letter. The consensus, and a tie that's spelled out, say U if the column has U and no T.
- N, ? and ambiguity codes count as positions. They never vote, never match the consensus and are never dimmed.
- A column with no known letter has a dash as its consensus.
- No letter matches in a tied column, so none is dimmed there, and each counts as a difference in its plant's band.
- Zoomed out, a plant's band is dimmed only if all of its letters there match, leaving out its dashes. The dot for a band of nothing but dashes is always faint.
- Percentages round down, so 100% means all.
- Groups come from a second file, or from a piece of text that the plants' names share.
- A plant's name is its whole FASTA header. A line of the groups file means every plant with that name or, if there's none, every plant whose name has it as its first word. A name that matches no plant is refused. Blank lines are skipped, and so are lines that start with #, unless some plant's name does too. The group follows a line's last tab, or its last comma if it has no tab outside a plant's whole name. There's no heading row and no quoting.
- A groups file that has lines split at a tab and lines split at a comma is refused with the first line of each kind. If a file has several faults, only the first is reported.
- The file's first two groups are compared from the start.
- A plant may be in several groups. The mark before its name is 1 or 2 for the chosen group that it's in, or + for both.
- The names start narrow, at a third of the screen at most, but always get 12 columns. A name that doesn't fit loses its end. `w` fits the longest plant's name with its mark, whatever the groups are called, and never narrows the names.
- After `w`, the cursor keeps its plant and column, and stays in view. The zoom, dimming and groups don't change. Moving by a screenful and zooming out go by the room that's left.
- If the line with the groups' counts is too long, their names are shortened before any count is cut.
- Searches of names ignore case. They, and the names of groups, also ignore the kind and amount of space between words, and whether an accent was saved as one character or two. In a search, the Tab key adds a space at the end.
- `/` lists the plants whose whole name is what's typed, then those whose first word is, and then the other matches. `1` and `2` list the group whose whole name is what's typed, then the other matching groups, and last the plants that share the text. Names are compared as searches compare them, each kind is in the file's order, and each match is listed once.
- `p` and `c` take commas only as thousands separators: one to three digits, and then groups of exactly three, each after a comma. Any other use gets the usual notice, and the cursor stays.
- `n` and `N` go round at the alignment's ends, and say so.
- A jump to a position, a column or a separating column zooms in to the letters. Zooming out stops once the whole alignment fits.
- No file is ever written. The exit code is 0 after `q`, 1 if a file or the terminal can't be used, 2 for a wrong command line and 130 after Ctrl-C.
