# seqview

A terminal browser for hundreds of aligned gene sequences. It shows how well they agree, column by column, and finds the positions that tell two groups apart.

    stet build          # writes tmp/main
    tmp/main --demo     # 300 made-up primroses. Try d, then n, then - a few times

## Your own plants
Give it DNA or RNA in aligned FASTA. You may add a file of groups, with a line for each plant: its name, a tab or a comma, and its group.

    printf '>oak_1\nAC--GTAC\n>oak_2\nAC--GTAT\n>ash_1\nACTTGCAC\n>ash_2\nACTTGCNC\n' > trees.fasta
    printf 'oak_1,hill\noak_2,hill\nash_1,fen\nash_2,fen\n' > trees.csv
    tmp/main trees.fasta trees.csv

Press `n`, and the cursor goes to column 6, which is position 4 of oak_1. Without a groups file, press `1` and type text that one group's names share, such as `oak`, and Enter. Then do the same with `2`.

| Key | What it does |
|-|-|
| arrows, `h` `j` `k` `l` | Move. With Shift, or by PgUp and PgDn, move by a screenful |
| Home, End, `g`, `G` | First and last column, first and last plant |
| `-` `+` | Zoom out to bands, and back in to letters |
| `d` | Dim what matches the consensus |
| `/` | Find a plant by name |
| `p` | Go to a position in the current plant's own numbering |
| `c` | Go to a column |
| `1` `2` | Choose the two groups |
| `n` `N` | Next and previous column that separates them |
| `?` `q` | Help, quit |

## Reading the screen
- The upper ruler counts columns, and the lower one counts the current plant's own positions.
- **consensus** is the commonest known letter (A, C, G, T or U). A tie is highlighted and shown as the IUPAC code for the tied letters, such as R for A and G, and is spelled out when the cursor is on it. Each chosen group has a consensus row too.
- **agreement** is the share of the known letters that are the commonest one: ▇ all, ▆ 95% or more, ▄ 85%, ▃ 70%, ▁ fewer, · none known.
- Zoomed out, a plant's bars show how many of its known letters match the consensus, and **coverage** shows how many cells have a known letter at all.
- **◆** marks a column that separates the groups. One known letter on each side is enough, so check the counts at the bottom.

## What's proved
For every alignment:
- A plant's own positions never count its dashes. Going from a position to a column and back gives the same position, and so does the reverse. A jump to a position lands on it, and is refused only if the plant doesn't have it.
- A column separates two groups only if both have known letters there and share none. Every such column does, unless an ambiguity code like R is in it (see NOTES.md).
- The separating columns are never stale after a change of groups, and the search for the next or previous one never skips any.
- A column's consensus stands for exactly its commonest known letters, so a tie never has one winner. A letter counts as matching only if it's the outright winner.
- The cursor is always on a cell of the alignment.

## What's only tested
Reading the two files, which plants end up in a group, the keys, the bars and percentages, and all of the drawing, including that the proved answers are the ones on the screen. Tests on generated alignments read the screen and compare it with the file. A script browses 500 sequences of 150,000 letters in the built program. At that size it starts in about two seconds, and a key takes up to 0.2 s when zoomed all the way out.
