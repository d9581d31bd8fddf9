# Reviews

## 2027-01-06, at 1831758
I ran the built program in a terminal, and found one bug.

### Bug: an invisible character takes a plant out of its group, and gives a false ◆
The last `hill` here ends in a zero-width space (U+200B), as text pasted from a web page may.

    printf '>a\nAA\n>b\nAG\n>c\nCG\n' > a.fasta
    printf 'a,hill\nc,fen\nb,hill\342\200\213\n' > a.csv
    tmp/main a.fasta a.csv      # press n, and then 1

- **The right answer:** b is in hill and only column 1 is ◆, or else the file is refused. It reads as `a,hill`, `c,fen`, `b,hill`, and both groups have G in column 2. NOTES.md says that groups' names ignore the kind of space, and with a no-break space in the same place, b is in hill.
- **What it did:** it opened with no warning and left b out of hill. `n` went to column 2, with "◆ separates (2 of 2): hill A×1 | fen G×1". `1` listed "hill (1 plant)" twice, with nothing to tell the two apart.

U+200E, U+2060, U+FEFF and a soft hyphen (U+00AD) give the same ◆. Searches go wrong too. With the first two plants named `oak_1` and `oak<U+200B>_2`, which shows as `oak_2`, `1oak_` and `2c` give that ◆. With `oak_10` and then `oak_1<U+200B>`, `/oak_1` and Enter goes to oak_10.

### For the owner to decide
I saw each of these. They may be what you want, but could mislead a user.
1. **A repeated sequence helps to reach the minimum.** Take h1 and h2 (A) in hill, and f1 and f2 (G) in fen, and put the FASTA's contents in it twice. After `e3`, the line is "◆ separates (1 of 1): hill A×4 | fen G×4", on two real plants a side. Should a repeated name be refused, or get a notice?
2. **A plant that's in no group gets no notice, only a blank mark.** With the bug's plants, column 2 is ◆ if the groups file is cut short after `c,fen`. So it is if a and b are named `oak1` and `oak1 second read`, since `oak1,hill` then means just the first. Should the screen say how many plants are in neither group? That would also show `b,"hill"` and `b,hill # checked`, which each make another group.
3. **A slip of case in a Turkish name isn't refused.** With the bug's plants, `a,Aydın`, `c,fen`, `b,AYDIN` opens, and column 2 is ◆. So it is with `İzmir` and `izmir`. That fits "as a search sees it", but README.md promises a refusal for names that differ only in case.
4. **The minimum can hide a mislabeled plant.** Hill has A, A and G, and fen has G, G and G. `s` names hill's G plant, but after `e3` it has nothing to list. NOTES.md has this rule, and the ticket didn't say.
5. **On 80 columns, the counts can lose a group's rare letters.** Give hill A×110 -×20 N×12 ?×5 R×2 G×1, and fen G×110 -×20 N×12 ?×5 K×2 T×1. The groups' line ends "| … G×110 -×20 N×12…", so it shows fen's dashes and Ns, but not its rarest letters. Should known letters come first?

### What else I tried, with no fault found
- 500 random steps of `e`, `t`, `x`, `X` and choosing groups, on 50 alignments with dashes, U, ambiguity codes and a plant in both groups. After each, the ◆ and ◇, the three consensus rows, `m`, `s` and Enter in `s` matched a model of my own that tries every set of plants.
- Empty files, a FASTA cut short, a groups file given twice over, UTF-16, a link, pipes as the files, a file emptied while in use, and names with tabs, escape codes or wide characters. A FASTA piped to standard input is refused with exit code 1.
- Pasting and Tab in the questions, Esc with a key straight after it, the help, and windows down to 40 × 8.
- 500 plants × 150,000 columns. Starting and `x` took about 1.5 s, and `e` and `s` 0.5 s. With every kind of letter in each column, starting and `x` took 5 s, and `e` 1 s.
