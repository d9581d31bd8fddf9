# Notes

## Open questions
None.

## Rules that must always hold
1. A plant's own positions never count its dashes.
2. Going from a plant's position to a column and back gives the same position.
3. A column separates two groups only if both have known letters there and share none.
4. Jumping to the next separating column never skips one.
5. The consensus is the commonest known letter, and a tie is shown as a tie, never as one winner.
6. Dimming never hides a letter that differs from the consensus.
7. At either width of the names, every letter on the screen is beside its own plant's name and under its own column.
8. No two groups from a file have names that a search can't tell apart.
9. Typing a plant's whole name under `/`, or a group's under `1` or `2`, and then Enter, gives one of that name.
10. Every consensus, count of letters, ◆ and ◇ is what it would be if the plants set aside weren't there. Bringing them back restores it.
11. Every column that nearly separates is marked ◇, and no other. Its number is truly the fewest.
12. No suspect is left out, and no other plant is named.
13. No column is ◆ unless each group has at least the minimum of known letters there.
14. With the minimum at 1, or put back to 1, every answer is what it would be if there were no minimum.
15. In UTF-8 files, invisible characters, odd spaces between words and how an accent was saved never change which plants are in a group.
16. Every count of letters on the screen has all of its digits.
17. From 40 columns up, the whole of any minimum or limit of up to three digits can be seen before Enter takes it.

## Other rules
- Letters may be in either case, and are shown in capitals. The IUPAC codes, ? and - are accepted. Anything else, such as a protein's letters or a dot, is refused with its line, and so are sequences of unequal length.
- In either file, lines may end in LF, CR LF or CR. A name or a line of the groups file that isn't UTF-8 is read as Latin-1. In another old encoding its letters look wrong. If such a line has one of the three bytes that README.md gives, and isn't a comment, the file is refused, so that two groups never become one.
- Only A, C, G, T and U are known letters. But a plant marked R (A or G) may well carry a G, so an ambiguity code stops a column from separating its group from one that has one of its letters, or a code that may be one. N, ? and dashes stop nothing.
- Dashes are missing letters. They don't vote or separate groups, and they don't lower a plant's bar.
- T and U are the same letter. The consensus, and a tie that's spelled out, say U if the column has U and no T.
- N, ? and ambiguity codes count as positions. They never vote, never match the consensus and are never dimmed.
- A column with no known letter has a dash as its consensus.
- No letter matches in a tied column, so none is dimmed there, and each counts as a difference in its plant's band.
- Zoomed out, a plant's band is dimmed only if all of its letters there match, leaving out its dashes. The dot for a band of nothing but dashes is always faint.
- Percentages round down, so 100% means all.
- Groups come from a second file, or from a piece of text that the plants' names share.
- A plant's name is its whole FASTA header. A line of the groups file means every plant with that name or, if there's none, every plant whose name has it as its first word. Case counts there, but the kind and amount of space don't, and nor does how an accent was saved. A name that matches no plant is refused. Blank lines are skipped, and so are lines that start with #, unless some plant's name does too. The group follows a line's last tab, or its last comma if it has no tab outside a plant's whole name. A tab is inside a name only if the plant has its tabs between the same words. There's no heading row and no quoting.
- A groups file that has lines split at a tab and lines split at a comma is refused with the first line of each kind. If a file has several faults, only the first is reported.
- The file's first two groups are compared from the start.
- A plant may be in several groups. The mark before its name is 1 or 2 for the chosen group that it's in, or + for both. A plant that's set aside has x in its place, even with no group chosen.
- The names start narrow, at a third of the screen at most, but always get 12 columns. A name that doesn't fit loses its end, and ends with …. Wherever a name is shown, a tab in it is one space. `w` fits the longest plant's name with its mark, whatever the groups are called, and never narrows the names.
- After `w`, the cursor keeps its plant and column, and stays in view. The zoom, dimming and groups don't change. Moving by a screenful and zooming out go by the room that's left.
- If a line with the groups' counts is too long, under the grid or in `m`, their names are shortened first. Then a count that doesn't fit whole is left out with all that follow it, and the line ends with …. So it is in the column's line.
- So that no count is partly hidden, the lines under the grid are left out in a window of fewer than 7 rows, which is too small for the grid anyway, and behind the help in one of fewer than 27.
- Searches of names ignore case. They, and the names of groups, also ignore the kind and amount of space between words, and whether an accent was saved as one character or two. In a search, the Tab key adds a space at the end.
- Invisible characters, which are those that Unicode calls default ignorable, are ignored wherever names are compared or searched, and anywhere in a line of the groups file. So a group's name that has nothing else is missing, and a search for nothing else is empty. A group from a file is shown without them, while a plant's name keeps them.
- `/` lists the plants whose whole name is what's typed, then those whose first word is, and then the other matches. `1` and `2` list the group whose whole name is what's typed, then the other matching groups, and last the plants that share the text. Names are compared as searches compare them, each kind is in the file's order, and each match is listed once.
- Of plants named `Oak` and `oak`, the earlier in the file comes first, whichever is typed.
- `p` and `c` take commas only as thousands separators: one to three digits, and then groups of exactly three, each after a comma. Any other use gets the usual notice, and the cursor stays.
- `n` and `N` visit only ◆. They go round at the alignment's ends, and say so. Where there's no ◆ but there are ◇, their notice says how many, and points to `m`.
- A plant that's set aside counts for nothing in the consensus, agreement and coverage rows, the groups' rows and sizes, the counts under the grid, or whether a column separates. It keeps its row, letters and own positions, `/` still finds it, and its dimming and bars go by the consensus of the others.
- Any number of plants may be aside, and they stay so when other groups are chosen. The heading counts them among the plants, and then says how many are aside. Where none is left to count, the counts say "no plants". `x` and `X` don't change the cursor's plant or column, or the zoom.
- A column that doesn't separate nearly does if setting aside at most the limit's number of further plants would make it separate, while each group keeps more than half of the known letters that it now has there. It has to meet the minimum without them, so a column that falls short is never ◇, and a higher minimum can change a ◇'s number and suspects. A plant in both groups counts as one plant. The column's suspects are the plants of every smallest such set.
- Zoomed out, a band shows ◆ if it has one, and otherwise ◇ if it has one.
- The limit starts at 3, and `t` takes one from 0 to 99, with or without groups. An empty answer changes nothing, and any other is refused with a notice.
- The minimum is the fewest known letters that each group must have in a column for it to separate them. They needn't be alike, and those of plants that are aside don't count. A column that falls short is treated like any other that doesn't separate.
- The minimum starts at 1, and `e` takes one from 1 to 999, with or without groups. An empty answer changes nothing, and any other is refused with a notice. It stays when other groups are chosen or plants are set aside. While it's above 1, the heading gives it just before the file's name.
- Where the full question would leave fewer than seven columns for the answer, `e` asks "Minimum" and `t` asks "Limit for a ◇", each with its range and present value. A longer answer scrolls. A window of one row has no heading, so that the question shows.
- `e` doesn't change the cursor or the zoom. The consensus, the groups' rows, the bars and the counts of letters don't depend on the minimum.
- `m` lists the ◆ and ◇ columns in order. `s` lists each suspect once, by its number of ◇ columns, with the highest first and ties in the file's order. Both open on their first line, and an empty one says so. Until both groups are chosen, their keys give the notice that `n` gives.
- A jump to a position, a column or a separating column, or from `m` or `s`, zooms in to the letters. Zooming out stops once the whole alignment fits.
- No file is ever written. The exit code is 0 after `q`, 1 if a file or the terminal can't be used, 2 for a wrong command line and 130 after Ctrl-C.
