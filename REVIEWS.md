# Reviews
The bugs in the two reviews of 2027-01-06 are fixed, and so are counts that were cut between their digits. The owner has settled their other questions: those things stay as built.

## 2027-01-06, at 1831758
I ran the built program in a terminal, and found one bug.

### Bug: an invisible character takes a plant out of its group, and gives a false ◆
The last `hill` here ends in a zero-width space (U+200B), as text pasted from a web page may.

    printf '>a\nAA\n>b\nAG\n>c\nCG\n' > a.fasta
    printf 'a,hill\nc,fen\nb,hill\342\200\213\n' > a.csv
    tmp/main a.fasta a.csv      # press n, and then 1

- **The right answer:** b is in hill and only column 1 is ◆, or else the file is refused. It reads as `a,hill`, `c,fen`, `b,hill`, and both groups have G in column 2. NOTES.md says that groups' names ignore the kind of space, and with a no-break space in the same place, b is in hill.
- **What it did:** it opened with no warning and left b out of hill. `n` went to column 2, with "◆ separates (2 of 2): hill A×1 | fen G×1". `1` listed "hill (1 plant)" twice, with nothing to tell the two apart.

U+200E, U+2060, U+FEFF and a soft hyphen (U+00AD) give the same ◆. Searches go wrong too. With the first two plants named `oak_1` and `oak<U+200B>_2`, which shows as `oak_2`, `1oak_` and `2c` give that ◆. With `oak_10` and then `oak_1<U+200B>`, `/oak_1` and Enter goes to oak_10.

### For the owner to decide
I saw each of these. They may be what you want, but could mislead a user.
1. **A repeated sequence helps to reach the minimum.** Take h1 and h2 (A) in hill, and f1 and f2 (G) in fen, and put the FASTA's contents in it twice. After `e3`, the line is "◆ separates (1 of 1): hill A×4 | fen G×4", on two real plants a side. Should a repeated name be refused, or get a notice?
2. **A plant that's in no group gets no notice, only a blank mark.** With the bug's plants, column 2 is ◆ if the groups file is cut short after `c,fen`. So it is if a and b are named `oak1` and `oak1 second read`, since `oak1,hill` then means just the first. Should the screen say how many plants are in neither group? That would also show `b,"hill"` and `b,hill # checked`, which each make another group.
3. **A slip of case in a Turkish name isn't refused.** With the bug's plants, `a,Aydın`, `c,fen`, `b,AYDIN` opens, and column 2 is ◆. So it is with `İzmir` and `izmir`. That fits "as a search sees it", but README.md promises a refusal for names that differ only in case.
4. **The minimum can hide a mislabeled plant.** Hill has A, A and G, and fen has G, G and G. `s` names hill's G plant, but after `e3` it has nothing to list. NOTES.md has this rule, and the ticket didn't say.
5. **On 80 columns, the counts can lose a group's rare letters.** Give hill A×110 -×20 N×12 ?×5 R×2 G×1, and fen G×110 -×20 N×12 ?×5 K×2 T×1. The groups' line ends "| … G×110 -×20 N×12…", so it shows fen's dashes and Ns, but not its rarest letters. Should known letters come first?

### What else I tried, with no fault found
- 500 random steps of `e`, `t`, `x`, `X` and choosing groups, on 50 alignments with dashes, U, ambiguity codes and a plant in both groups. After each, the ◆ and ◇, the three consensus rows, `m`, `s` and Enter in `s` matched a model of my own that tries every set of plants.
- Empty files, a FASTA cut short, a groups file given twice over, UTF-16, a link, pipes as the files, a file emptied while in use, and names with tabs, escape codes or wide characters. A FASTA piped to standard input is refused with exit code 1.
- Pasting and Tab in the questions, Esc with a key straight after it, the help, and windows down to 40 × 8.
- 500 plants × 150,000 columns. Starting and `x` took about 1.5 s, and `e` and `s` 0.5 s. With every kind of letter in each column, starting and `x` took 5 s, and `e` 1 s.

## 2027-01-06, at b35a83d
I ran the built program in a terminal, looked where the review above didn't, and found three more bugs. The code hasn't changed, so that review's bug and questions are still open.

### Bug 1: in an old encoding, two groups become one, and give a false ◆
The groups here are N, S and NÖ (Swedish for northeast). The file is in Mac Roman, as an older Mac spreadsheet saves it, where Ö is the byte 0x85.

    printf '>a\n-A\n>b\nAG\n>c\nGG\n' > a.fasta
    printf 'a,N\nc,S\nb,N\205\n' > a.csv
    tmp/main a.fasta a.csv      # press n

- **The right answer:** there are three groups, and only column 2 separates N from S, as when the file is in UTF-8. N's one plant has no known letter in column 1. NOTES.md says that in another old encoding, "different names stay different".
- **What it did:** it opened with no warning, and put b in N. `n` went to column 1, with "◆ separates (1 of 1): N A×1 -×1 | S G×1". So it gave a false marker, and lost the true one.

With other letters, `s` named the NÖ plant as a suspect. `Par` and `Pará` become one group in DOS's code page 850. Some good files are refused, too: a group named just `Ö` in Mac Roman is taken to be missing, and `ア` and `ヂ` in Shift JIS are said to "differ only in case".

### Bug 2: a no-break space in a FASTA header takes a plant out of its group, and gives a false ◆
The space in the second header is a no-break one (U+00A0).

    printf '>oak1 read1\nAA\n>oak1\302\240read2\nAG\n>ash1\nCG\n' > a.fasta
    printf 'oak1,hill\nash1,fen\n' > a.csv
    tmp/main a.fasta a.csv      # press n

- **The right answer:** both reads are in hill and only column 1 is ◆, as with a plain space, or else the file is refused. NOTES.md says that the line means every plant whose first word is `oak1`, and `/oak1` does take that for this plant's first word.
- **What it did:** it opened with no warning, and left `oak1 read2` out of hill. `n` went to column 2, where that read has fen's G, with "◆ separates (2 of 2): hill A×1 | fen G×1".

An ideographic space (U+3000) gives the same ◆. So do `Åre1 read1` and `Åre1 read2`, if one Å is saved as one character and the other as two. Where the line matches no other plant, the file is refused, though "no plant named Åre" is puzzling when `Åre` is there. Unlike in the first review's bug, searches already even these characters out.

### Bug 3, a small one: in a narrow window, `e` and `t` hide what's typed
Run `tmp/main --demo` in a window of 48 × 24, and type `e12`.

- **The right answer:** the question shows the present minimum, as the ticket asks, and the 12. The grid works at this size.
- **What it did:** the line was "Minimum known letters per group (1 to 999, now…", with neither number, and Enter set the minimum to 12 all the same. Both `e` and `t` hide what's typed at up to 52 columns. At 54, `e123` shows as 23.

### For the owner to decide
I saw each of these. They may be what you want, but could mislead a user.
1. **A search drops a space at either end, so it can't ask for a whole word.** Under `1`, "site 1 " with its last space also takes in `site 10 c`, which turned a ◆ into a ◇ and made that plant a suspect. " male" takes in `s3 female`. Should a typed space count?
2. **A count can be cut between its digits, even on 80 columns.** Give one group A×110 -×20 N×12 ?×10 R×2 G×1, and the other G×110 -×20 T×15 N×5. The groups' line ends "T×1…", which reads as one misread letter where there are 15. Should a count that doesn't fit be left out whole, as a ruler's number is?
3. **Zoomed out, a plant that's mostly missing can look perfect.** Among plants that are all A, one that's `A----` 40 times over has the same faint ▇ as they do after `d--`. One that's `ANNNN` has ▇ too, undimmed. README.md says that only the coverage row shows such a deletion, but that doesn't say whose it is. Should the plant's own row show it?
4. **One plant's insertion counts as full agreement.** With one G and 299 dashes, the column has ▇ and "100% agree on G", and `d` dims the G and leaves the dashes bright. That follows NOTES.md, but dims the one plant that differs.

### What else I tried, with no fault found
- 1,000 random steps of moving, paging, zooming, `w`, `p`, `c`, `/` and resizing, on 20 alignments of up to 300 plants and 3,000 columns with long gaps, in windows of 50 to 200 columns. After each, the cursor, its position, the letters, the bars and both rulers' numbers matched a model of my own.
- Whole commands typed ahead at once, changing a search after moving down its list, PgDn in `/`, End in `m`, and `p` on a plant of only dashes.
- Names in Thai, Hindi, Arabic and Korean, or with emoji. The letters stayed under their columns.
- Ctrl-Z in the middle of an answer, then a resize and `fg`; Ctrl-C in a search; SIGTERM, SIGHUP and SIGINT; NO_COLOR; and the questions and lists in windows down to 1 × 1.
- Holding a key down for three seconds, with long names, at 500 × 150,000 and 5,000 × 1,500. The screen kept up, except zoomed all the way out on 150,000 columns in a window of 200 × 60, where it ended 1.6 s behind.
