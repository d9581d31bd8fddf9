# Notes

## Open questions
None.

## Rules that must always hold
1. A plant's own positions never count its dashes, and going from a position to a column and back gives the same position.
2. A column separates two groups only if each has at least the minimum of known letters there, and they share none. With the minimum at 1, or put back to 1, every answer is what it would be if there were no minimum.
3. Jumping to the next separating column never skips one.
4. Every column that nearly separates is marked ◇, and no other. Its number is truly the fewest, no suspect is left out, and no other plant is named.
5. The consensus is the commonest known letter, and a tie is shown as a tie, never as one winner.
6. Dimming never hides a letter that differs from the consensus.
7. Every consensus, count of letters, ◆ and ◇ is what it would be if the plants set aside weren't there. Bringing them back restores it.
8. No two groups from a file have names that a search can't tell apart. Typing a plant's whole name under `/`, or a group's under `1` or `2`, and then Enter, gives one of that name.
9. In UTF-8 files, invisible characters, odd spaces between words and how an accent was saved never change which plants are in a group.
10. At either width of the names, every letter on the screen is beside its own plant's name and under its own column.
11. Every count of letters on the screen has all of its digits.
12. From 40 columns up, the whole of any minimum or limit of up to three digits can be seen before Enter takes it.

## Other rules
These are the rules that neither SPEC.md nor README.md gives.

### Files
- Letters may be in either case, and are shown in capitals. The IUPAC codes, ? and - are accepted. Anything else, such as a protein's letters or a dot, is refused with its line, and so are sequences of unequal length. In either file, lines may end in LF, CR LF or CR.
- A plant's name is its whole FASTA header. A line of the groups file means every plant with that name or, if there's none, every plant whose name has it as its first word. A name that matches no plant is refused. A plant may be in several groups, or in none.
- The group follows a line's last tab, or its last comma if it has no tab outside a plant's whole name. A tab is inside a name only if the plant has its tabs between the same words. There's no heading row and no quoting. Blank lines are skipped, and so are lines that start with #, unless some plant's name does too.
- Only a file's first fault is reported. For mixed tabs and commas, that gives the first line of each kind.
- The exit code is 0 after `q`, 1 if a file or the terminal can't be used, 2 for a wrong command line and 130 after Ctrl-C.

### Names
- The invisible characters are those that Unicode calls default ignorable. They're ignored anywhere in a line of the groups file or in a search, so a group's name that has nothing else is missing, and a search for nothing else is empty. A group from a file is shown without them, while a plant's name keeps them.
- A search evens out names as the groups file does, and also ignores case and any space at its ends. The Tab key adds a space at the end.
- `/` lists the plants whose whole name is what's typed, then those whose first word is, and then the other matches. `1` and `2` list the group whose whole name is what's typed, then the other matching groups, and last the plants that share the text. Each match is listed once, and each kind is in the file's order, so of `Oak` and `oak` the earlier comes first, whichever is typed.
- The names start at a third of the screen at most, but always get 12 columns. `w` fits the longest plant's name with its mark, whatever the groups are called, and never narrows them. The cursor stays in view, and moving by a screenful and zooming out go by the room that's left. Wherever a name is shown, a tab in it is one space.
- The mark before a plant's name is 1 or 2 for the chosen group that it's in, + for both, or blank for neither. A plant that's aside has x in its place, even with no group chosen.

### Letters and agreement
- T and U are the same letter. The consensus, and a tie that's spelled out, say U if the column has U and no T. A column with no known letter has a dash as its consensus.
- Dashes, N, ? and ambiguity codes never vote. All but dashes count as positions, never match the consensus and are never dimmed.
- No letter matches in a tied column, so none is dimmed there, and each counts as a difference in its plant's band.
- Zoomed out, a plant's band is dimmed only if all of its letters there match, leaving out its dashes. The dot for a band of nothing but dashes is always faint.

### Markers
- An ambiguity code stops a column from separating its group from one that has one of its letters, or a code that may be one. N, ? and dashes stop nothing.
- The known letters that reach the minimum needn't be alike. A column that falls short is treated like any other that doesn't separate, and is never ◇, so a higher minimum can change a ◇'s number and suspects. While the minimum is above 1, the heading gives it just before the file's name.
- In a ◇'s number, a plant that's in both groups counts as one plant.
- `n` and `N` visit only ◆. They go round at the alignment's ends, and say so. Where there's no ◆ but there are ◇, their notice says how many, and points to `m`.
- `m` lists its columns in order. `s` lists the suspects by their number of ◇ columns, with the highest first and ties in the file's order. Both open on their first line, and an empty one says so. Until both groups are chosen, `n`, `N`, `m` and `s` give a notice.
- Any number of plants may be aside. Such a plant is left out of the coverage row and its groups' sizes too, and where none is left to count, the counts say "no plants". It keeps its letters and own positions, `/` still finds it, and its dimming and bars go by the consensus of the others. The heading counts it among the plants, and then says how many are aside.

### Questions and jumps
- `e` and `t` work with or without groups. Under them and under `p` and `c`, an empty answer changes nothing, and one that isn't a number in range is refused with a notice.
- Only `p` and `c` take commas, and only as thousands separators: one to three digits, and then groups of exactly three, each after a comma.
- A jump to a position, a column or a separating column, or from `m` or `s`, zooms in to the letters. Zooming out stops once the whole alignment fits.

### Small windows
- If a line with the groups' counts is too long, under the grid or in `m`, their names are shortened first. Then, as in the column's line, a count that doesn't fit is left out with all that follow it.
- The lines under the grid are left out in a window of fewer than 7 rows, and behind the help in one of fewer than 27. A window of one row has no heading, so that a question shows.
- Where the full question would leave fewer than seven columns for the answer, `e` asks "Minimum" and `t` asks "Limit for a ◇", each with its range and present value. A longer answer scrolls.
