# seqview

seqview is a terminal browser for hundreds of aligned gene sequences. It shows how well they agree, column by column, and finds the columns that tell two groups of plants apart. If one mislabeled plant hides such a marker, it helps you to find that plant too. It never changes your files.

## Finding a marker
Build the program, make two small files, and open them. The first file has four aligned sequences, and the second puts each plant in a group.

    stet build
    printf '>oak_1\nAC--GTAC\n>oak_2\nAC--GTAT\n>ash_1\nACTTGCAC\n>ash_2\nACTTGCNC\n' > trees.fasta
    printf 'oak_1,hill\noak_2,hill\nash_1,fen\nash_2,fen\n' > trees.csv
    tmp/main trees.fasta trees.csv

The file's first two groups are compared from the start, and a ◆ marks each column that separates them. Press `n`, and the cursor goes to the ◆ in column 6. The lines under the grid then say:

    T at position 4 of 6 in oak_1
    column 6: tie between C and T (C×2 T×2)
    ◆ separates (1 of 1): hill T×2 | fen C×2

So both hill plants have T there, and both fen plants have C. Column 6 is position 4 of oak_1, because a plant's own positions don't count its dashes. Press `q` to quit.

For something larger, `tmp/main --demo` opens 300 made-up primroses. Try `d`, then `n`, and then `-` a few times.

## The keys
| Key | What it does |
|-|-|
| arrows, `h` `j` `k` `l` | Move. With Shift, or by PgUp and PgDn, move by a screenful |
| Home, End, or `0` `$` | Go to the first or the last column |
| `g` `G` | Go to the first or the last plant |
| `-` `+` | Zoom out to bands, and back in to letters. `=` does what `+` does |
| `d` | Dim what matches the consensus |
| `w` | Widen the names to fit the longest, up to two thirds of the screen. Press it again to put them back |
| `/` | Find a plant by name. A name that's typed in full is listed first, as it is under `1` and `2` |
| `p` | Go to a position in the current plant's own numbering |
| `c` | Go to a column |
| `1` `2` | Choose the two groups |
| `n` `N` | Go to the next or the previous column that separates them |
| `e` | Set the minimum of known letters that each group needs for a column to separate them, from 1 to 999. It starts at 1 |
| `m` | List the columns that separate them, or nearly do. Enter jumps to one |
| `s` | List the suspects. Enter goes to one, at the first column where it's a suspect |
| `t` | Set the most plants that a ◇ may need set aside, from 0 to 99. It starts at 3, and 0 turns ◇ off |
| `x` `X` | Set the current plant aside or bring it back, and bring them all back |
| `?` `q` | Show the help, or quit |

## Your own plants
Give it DNA or RNA in aligned FASTA, saved as UTF-8 if you can. You may add a file of groups, with a line for each plant: its name, a tab or a comma, and its group. Without a groups file, press `1`, type text that one group's names share, such as `oak`, and press Enter. Then do the same with `2`.

A misspelled group, such as `hil` for `hill`, makes another group, and can give a false ◆. To check for one, press `1`, which lists every group with its size. The section on limits, at the end, has the finer points of files and names.

## Reading the screen
- The upper ruler counts columns, and the lower one counts the current plant's own positions.
- **consensus** is the commonest known letter (A, C, G, T or U). A tie is highlighted and shown as the IUPAC code for the tied letters, such as R for A and G, and is spelled out when the cursor is on it. Each chosen group has a consensus row too.
- **agreement** is the share of the known letters that are the commonest one: ▇ all, ▆ 95% or more, ▄ 85%, ▃ 70%, ▁ fewer, · none known.
- Zoomed out, a plant's bars show how many of its known letters match the consensus, and **coverage** shows how many cells have a known letter at all. Dashes don't lower a plant's bar, so a deletion that doesn't fill a band shows only in the coverage row.
- **◆** marks a column that separates the groups. At first, one known letter on each side is enough. To weed out the columns that rest on so few, as at the reads' ragged ends, raise the minimum with `e`. The heading then shows it, as in "min 3 per group". Dashes, N, ?, ambiguity codes and plants that are aside don't help to reach it.
- **◇** marks a column that would separate them without at most three more plants, or the limit that you set with `t`, while each group keeps the minimum, and more than half of its known letters there. The last line of counts gives the fewest plants that would do. The plants of any such smallest set are the column's **suspects**. Zoomed out, a band that has both marks shows ◆.
- **…** ends a name or a line that was cut to fit. A count such as T×15 is shown whole or not at all, so widen the window to see the rest.

## Finding a mislabeled plant
One wrong label or misread letter is enough to hide a marker. Here h4 is labeled hill, but looks like a fen plant.

    printf '>h1\n-CGAT\n>h2\nACGAC\n>h3\nACGAT\n>h4\nAT-GT\n>f1\nATAGC\n>f2\nATAGC\n>f3\nATARC\n' > oaks.fasta
    printf 'h1,hill\nh2,hill\nh3,hill\nh4,hill\nf1,fen\nf2,fen\nf3,fen\n' > oaks.csv
    tmp/main oaks.fasta oaks.csv

1. Press `m`. Only column 3 separates the groups (◆), but 2, 4 and 5 nearly do (◇). Esc closes the list.
2. Press `s` to see who's in the way. h4 is first, as it's a suspect in two columns. A plant that's a suspect in many may be mislabeled, while h2 and f3, with one each, more likely have a misread letter.
3. Press Enter to go to h4, at column 2. It has fen's T, where the rest of hill has C.
4. Press `x` to set it aside. Column 2 is now ◆. h4 keeps its row, marked `x`, but counts for nothing.
5. Press `x` again, or `X`, to bring it back. No file is changed, so to keep what you found, mend the label in your groups file.

## What's proved
The compiler proves these rules for every alignment.
- **Positions.** A plant's own positions never count its dashes. Going from a position to a column and back gives the same position, and so does the reverse. A jump to a position or a column lands on it, and is refused only if there's no such place.
- **Separating columns.** A column separates two groups only if both have at least the minimum of known letters there, and share none. Every such column does, unless an ambiguity code means that they may share one, as with R (A or G) against G or R. The search for the next or previous one never skips any.
- **The minimum.** Wherever a column is ◆, each group has at least the minimum of plants that aren't aside and have A, C, G, T or U there. A minimum of 1 adds nothing to the rules for ◆ and ◇. Setting it changes only which columns separate or nearly do, and their numbers and suspects. It stays when a group is chosen or a plant is set aside.
- **Consensus.** It stands for exactly a column's commonest known letters, so a tie never has one winner. The list of tied letters has them all, and no letter that the plants lack. The percentage that agree is right, rounded down.
- **Nothing is stale or partial.** The consensus and agreement of the alignment, or of a group, always count just its plants that aren't aside. So do ◆ and ◇, which go by the present groups and minimum. Choosing a group leaves the other one alone, and the same plants aside.
- **Setting aside.** Setting a plant aside or bringing it back changes no other plant, and bringing all back leaves none aside. Neither changes the cursor, the zoom or which groups are chosen.
- **Nearly separating.** A column is ◇ exactly when it doesn't separate, but would without a few more plants, up to the limit. Each group must keep the minimum, and more than half of its known letters. The number of plants found is the fewest that would do.
- **Suspects.** A column's suspects are exactly the plants of its smallest sets. The list for `s` has each suspect of a ◇ column once, with the right number of columns, and no other plant.
- **What a cell shows, given its columns.** Zoomed in, a plant's cell has that plant's letter, and a consensus cell, a group's too, has the right letter and is highlighted exactly when it's a tie. At any zoom, a plant's cell is faint only if every letter under it is its column's outright winner, dashes aside. A full agreement bar, a group's too, never covers a column whose known letters disagree. A cell is ◆ if one of its columns separates, or else ◇ if one nearly does, and otherwise neither.
- **The window and the rulers.** The cursor is always on a cell of the alignment. The window's columns include the cursor's, and none is skipped or repeated. A number on the upper ruler is one of its cell's columns, and one on the lower ruler is a position that the plant has in that cell.
- **Names.** A search can tell any two groups from a file apart. `/` lists every plant that matches, and `1` and `2` every such group. A match of the whole name comes first. Which names count as the same is only tested.

The proofs start from the plants and groups as they were read. Each sequence counts as a plant, so one that's in the FASTA file twice votes twice, and counts twice toward the minimum. The proofs stop at the answer for each cell or number, and putting it on the screen is only tested. They take the tables of IUPAC codes and of the bars' symbols as given, and don't rule out a crash.

## What's only tested
The rest is checked by tests, on chosen and generated examples.
- **The files.** The tests check that a good groups file opens and puts the right plants in each group, that one which mixes tabs and commas is refused, and which text in an old encoding is refused. Reading the FASTA file is only tested too.
- **Names.** They check that invisible characters, spacing and accents are evened out, that a search ignores case, and that the matches after a whole name are in the right order.
- **The keys.** They check what each key does, how an answer is read, that the limit stays as `t` set it, and that Enter takes the choice that's selected.
- **The grid.** They check where everything is placed, how wide the names are, and that at either width each letter is beside its plant's name and under its column. They also check which numbers the rulers pick, that matching letters do get dimmed, and that each bar's height comes from the right counts.
- **The lines and lists.** They check the heading, the lines under the grid and the list for `m`, with their counts of letters such as A×3. They also check the order of the suspects, and which column Enter goes to from one.
- **Small windows.** They check that a count is shown whole or left out, that a name that's cut ends with …, and that `e` and `t` show an answer of up to three digits from 40 columns up.

src/screen.tests takes generated steps on made-up alignments of up to 45 plants and 150 columns. After each step it compares the grid's letters, bars, rulers, highlights and dimming, and the lines under it, with src/model.tests, a plain model that shares no code with the program. It doesn't check the colors. src/near.tests compares the search for suspects with trying every set of plants, on 1,500 small columns, at each minimum from 1 to 4. A script browses 500 sequences of 150,000 letters in the built program. `stet prove --thorough` checks the proofs, and `stet test --thorough --scripts` runs the tests.

## Limits
- **Speed.** With 500 sequences of 150,000 letters, the program starts in about two seconds, and a move takes up to 0.2 s when zoomed all the way out. `x`, `X` and `s` take up to two seconds, or five if every column has many kinds of letters. `e` takes about a second.
- **Tabs or commas.** A groups file uses one or the other, and is refused if some lines use a tab and others a comma.
- **Case.** In the groups file, a plant's name must have the same case as in the FASTA file. A file in which two groups' names differ only in case, such as `hill` and `Hill`, is refused, with the line where each first appears. Turkish ı and İ escape this check, so `Aydın` and `AYDIN` are two groups, and so are `İzmir` and `izmir`.
- **Names that look the same.** Invisible characters in a name, such as a zero-width space or a soft hyphen, are ignored. So are the kind and amount of space between words, and whether an accent was saved as one character or two. But a Latin a and a Cyrillic one make different names.
- **Old encodings.** Text that isn't UTF-8 is read as Latin-1. If a FASTA header, or a groups line that isn't a comment, isn't UTF-8 and has the byte 0x85, 0xA0 or 0xAD, the file is refused with that line's number and exit code 1. Those bytes are spaces or invisible in Latin-1, but letters in other encodings, such as Ö in Mac Roman, and a file doesn't say which it's in.
