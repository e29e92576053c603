# Reviews

The five bugs that these two reviews report have since been fixed.

## 2027-01-07, at caf92ca

I found one bug, in the built program on a pseudo-terminal.

### Bug: by paragraphs, a cut in a long list makes most of its unchanged lines look altered

    seq 1000 | awk '{print "Item " $1 ": the tenant shall pay " 100+$1*37%900 " pounds for unit " $1*7%50 " by day " 1+$1%28 "."}' > old.txt
    sed '101,120d; 1s/shall/may/; $s/shall/may/' old.txt > new.txt
    tmp/main --paragraphs old.txt new.txt

**The right answer** highlights items 101 to 120 on the left, and "shall" and "may" in items 1 and 1000.
Nothing else differs, and SPEC.md asks for the altered words to be picked out. README.md offers this mode
for 100,000 lines "even with no blank line", and none of its Limits covers this: the versions differ by
22 lines, and no line is common. By lines it's right, and n shows it all in 6 presses at 80x24.

**What it did:** 901 lines on the left have highlights, and 881 on the right, where 2 should. n takes
160 presses. Items that are the same in both files seem to have new amounts:

    401 ~ Item [401]: the tenant shall pay [537] pounds for unit [7] by day [10].  │ 401 ~ Item [421]: the tenant shall pay [377] pounds for unit [47] by day [2].

Item 999, which both files have, is highlighted whole as if it were cut. The items that really were cut
look like any of the others, so the reader can't find them, and there's no warning.

The same cut is shown properly without the two edits, or with only 500 items. It also goes wrong:
- By lines, if each of those files is joined into one line (107 presses).
- With 2,000 random rows such as "Mon,3,17,paid,42", 60 of them cut, and the first and last edited. 251
  lines on the right have highlights, where 2 should.
- With 20,000 lines of random words from licences, 50 of them cut, and two edits. I stopped after 400
  presses, and by lines it takes 5. Real prose of 2,200 and 8,700 lines with no blank line was about right.

### For the owner to decide

These follow the ticket or README.md, so they aren't bugs, but each could mislead a reader.

1. **A centred heading is pinned as an empty row.** Put 32 spaces before "2. RENT", and scroll past it at
   80x24 or any window that wide. Its first row has only spaces, so the pin has a line number and nothing
   to cite. Should a pin skip the indent? README.md doesn't mention this.
2. **A pin can name the wrong clause in real licences.** In the GPL 3, line 219 goes on from "section"
   with "7.  This requirement…", so the rest of section 5 is pinned as 7. In the MPL 2.0, the heading of
   section 7 is in a box of asterisks, so its text is pinned as 5.3.
3. **An underlined heading is left behind when its clause moves.** Swap "1. Rent" and "2. Pets", each with
   "-------" and its own text below, and renumber them. It shows "Rent" edited into "Pets", "2. Rent" added
   and "2. Pets" removed. Long headings that are nearly identical do much the same: swapping "1. Obligations
   of the tenant with respect to the garden" and "2. … garage" shows each edited into the other.
4. **Lists of very common lines get false changes.** Of 5,000 lines with five different values, I cut 600
   and edited two. It showed 845 changes, with 1,300 lines removed and 700 added, and no warning.
5. **A moved passage can lack its link in either mode.** By lines, 4 of 18 paragraphs of the GPL 2 had
   none once I moved them, added six words and wrapped them again. `w` found all 18. By paragraphs, an item
   that moved inside a list has none.
6. **Some highlighted words look the same in both panes,** such as "coop" with and without U+200D, or
   "café" with its accent typed in two ways. The reader can't tell what changed.

### What else I tried, and found right

- About 5,900 generated pairs of odd text (marks, joiners, wide and control characters, stray bytes), with
  random keys, clicks and resizes. None panicked or hung.
- About 3,500 walks with n or p, both ways of comparing, with resizes and Enter twice on the way, in windows
  of 3 to 24 rows. Every altered word was shown, and each pin agreed with the line numbers below it.
- 600 excerpts of licences with paragraphs moved and lightly edited: no line was lost, and only the edits
  were highlighted. Replacing a word throughout nine licences made no false move. I also compared 206
  revisions from this project's history, and a licence with two to four copies of itself.
- Empty files, a byte-order mark, CR and CRLF, UTF-16, links, named pipes, a folder and a tiny window.
  A pipe on standard input is refused, with just "the path or the operation is invalid".
- Shuffled, Chinese and rewritten texts of about 100,000 lines or 7 MB opened within 3 seconds, and random
  bytes within 7. A million edited lines took 21 seconds, then 11 to switch, and 3.2 GB.

## 2027-01-07, a second review, at 3b18a1b

I looked mostly at which lines get matched, and at how the program is started. I found four bugs, and saw
each in the built program under tmux. The code hasn't changed since the last review, so its bug stands.

### Bug 1: when a numbered clause or item is cut, one that's still there is shown as removed

    printf '%s\n' Sofa Piano Table Bed Fridge Cooker | awk '{print NR ". " $0}' > old.txt
    printf '%s\n' Sofa Table Bed Fridge Cooker | awk '{print NR ". " $0}' > new.txt
    tmp/main old.txt new.txt

**The right answer** is that "2. Piano" was removed, and the four below it were renumbered. It shows just
that for the added item if the files are swapped. **What it did** was to say that the cooker was removed:

    2 ~ 2. [Piano]    │ 2 ~ 2. [Table]
    3 ~ 3. [Table]    │ 3 ~ 3. [Bed]
    4 ~ 4. [Bed]      │ 4 ~ 4. [Fridge]
    5 ~ 5. [Fridge]   │ 5 ~ 5. [Cooker]
    6 - 6. Cooker     │

It's the same for a contract's headings, by lines or by paragraphs, even where the unchanged text below
a heading shows whose it is:

    printf '%s\n' '1. Rent' 'The rent is 950 a month.' '2. Deposit' 'One month is held.' '3. Pets' 'No animals may be kept.' > old.txt
    printf '%s\n' '1. Rent' 'The rent is 950 a month.' '2. Pets' 'No animals may be kept.' > new.txt

    3 ~ 2. [Deposit]              │ 3 ~ 2. [Pets]
    4 - One month is held.        │
    5 - 3. Pets                   │
    6   No animals may be kept.   │ 4   No animals may be kept.

README.md says that an edited line is matched "whatever was removed and added around it", and no limit
covers this: nothing moved, and the headings are short and unlike. Cut section 8 of the GFDL 1.3 and
renumber, and it shows "TRANSLATION" edited into "TERMINATION". With numbers such as "4.2" or "Clause 2.",
putting a clause in goes wrong too, and so do 3 of the 13 definitions that I tried in the MPL 2.0, by lines.

### Bug 2: in a form with repeated fields, a record that stayed in order is shown as moved

    form() { printf 'Name: %s\nPets: no\nParking: no\nSigned: yes\n\n' "$@"; }
    form Ann Bob Cat Dan Eve Fay Gus Hal > old.txt
    form Ann Cat Dan Zoe Eve Fay Gus Hal > new.txt

**The right answer** is that Bob's record was removed and Zoe's added, with no move. Everyone who's in both
files is in the same order, and SPEC.md gives links to passages that were moved.

**What it did,** by lines: "4 changes, 1 move". Cat's record and Dan's name "moved to 6-11". Only the line
"Name: Bob" is removed, and his answers are shown as unchanged, level with Dan's. Dan's own are level with
Zoe's. In 200 forms of 30 records with varied answers, I cut one record and added one up to three places
below it, and 53 showed a move.

### Bug 3: a long cut in a text that has its content twice makes the whole first copy look moved

    seq 2000 | awk '{print "Item " $1 ": the tenant shall pay " 100+$1*37%900 " pounds."}' > one.txt
    cat one.txt one.txt > old.txt
    sed '11,560d; 1s/shall/may/; $s/shall/may/' old.txt > new.txt

**The right answer** is 3 changes and no move: lines 11 to 560 were removed, and lines 1 and 4000 edited. It
gives that for a cut of 490 lines, or for one copy. README.md's limit about 500 lines is for very common
lines, and none here is.

**What it did:** "12 changes, 5 moves", with 1,451 lines of each file in moves. It shows the cut at lines
2011 to 2560, in the copy that wasn't cut. The old line 1 is shown as moved unchanged to 1451, and the new
line 1 as an edit of 2001. Three copies do the same. So did two copies of five real licences, in 7 of 15
tries with 700 lines cut and two words edited.

### Bug 4: an edited line loses its highlight if a section with the same separator is added above it

    printf '%s\n' 'Rent: 500' '---' 'Term: 12' '---' > old.txt
    printf '%s\n' 'Fee: 30' '---' 'Rent: 600' '---' 'Term: 12' '---' > new.txt

**The right answer** is that the first two lines were added, and "500" became "600". README.md gives this very
line: "Rent: 500" is matched, whatever was removed and added around it. **What it did:**

    1 - Rent: 500   │ 1 + Fee: 30
    2   ---         │ 2   ---
                    │ 3 + Rent: 600
                    │ 4 + ---

### For the owner to decide

1. **By paragraphs, a text that lost its blank lines is all removed and added.** I tried the GPL 2 without
   them. It's one change with no highlights, so an edit in it can't be found. By lines it's right, but that
   won't help if the text was refilled too.
2. **By paragraphs, one person's record can be linked to another's.** Cut Bob's record from a form like bug
   2's, and add Zoe's further down. It can be shown as moved and edited, since the two share 60%.
3. **Short lines that moved and were all edited get no link,** however many went together, as with
   "Rent: 500", "Term: 12 months" and "Deposit: 900". Each has fewer than five words.
4. **A long price list can lose its highlights.** In 10,000 rows such as "1042,345", I raised every price,
   cut five rows and added five. About a quarter were shown as removed and added, though each has its own
   code. NOTES.md allows this only where many other lines have all of a line's words.
5. **Hindi and Tamil words are cut in two at a row's end,** even if there's a space to break at.
6. **It won't start under `xargs`, or with standard input redirected,** though there's a terminal. It says
   only "can't use the terminal: the path or the operation is invalid".

### What else I tried, and found right

- 1.2 million small generated revisions, with moves, copies and renumbering, compared both ways. None
  panicked. These and the other bulk runs used a copy of src/ with another main.
- 1,926 passages of licences that I moved, and then shortened, lengthened, indented or edited on every line.
  Each was exactly one move. Cuts and edits in one licence, or in twelve joined, made no false move.
- Tables of up to 10,000 rows with a column changed, and licences that were indented, quoted, double-spaced
  or put in capitals. Moved and edited lines of Chinese and Thai got their links.
- 26 inputs that were meant to be slow, such as long reworded paragraphs, thousands of rewritten gaps and
  huge graphemes. Each was compared within about 2 seconds.
- Ctrl-Z with a resize before `fg`, SIGTERM, closing the terminal, NO_COLOR, and the help in small windows.
- Odd file names, `..` through a link, /dev/null, a pipe that takes 12 seconds, and the option in each place.
