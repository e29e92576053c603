# Reviews

## 2027-01-07, at caf92ca

I found one bug, in the built program on a pseudo-terminal.

### Bug: by paragraphs, a cut in a long list makes most of its unchanged lines look altered

    seq 1000 | awk '{print "Item " $1 ": the tenant shall pay " 100+$1*37%900 " pounds for unit " $1*7%50 " by day " 1+$1%28 "."}' > old.txt
    sed '101,120d; 1s/shall/may/; $s/shall/may/' old.txt > new.txt
    tmp/main --paragraphs old.txt new.txt

**The right answer** highlights items 101 to 120 on the left, and "shall" and "may" in items 1 and 1000.
Nothing else differs, and SPEC.md asks for the altered words to be picked out. README.md offers this mode
for 100,000 lines "even with no blank line", and none of its Limits covers this: the versions differ by
22 lines, and no line is common. By lines it's right, and n shows it all in 6 presses at 80x24.

**What it did:** 901 lines on the left have highlights, and 881 on the right, where 2 should. n takes
160 presses. Items that are the same in both files seem to have new amounts:

    401 ~ Item [401]: the tenant shall pay [537] pounds for unit [7] by day [10].  │ 401 ~ Item [421]: the tenant shall pay [377] pounds for unit [47] by day [2].

Item 999, which both files have, is highlighted whole as if it were cut. The items that really were cut
look like any of the others, so the reader can't find them, and there's no warning.

The same cut is shown properly without the two edits, or with only 500 items. It also goes wrong:
- By lines, if each of those files is joined into one line (107 presses).
- With 2,000 random rows such as "Mon,3,17,paid,42", 60 of them cut, and the first and last edited. 251
  lines on the right have highlights, where 2 should.
- With 20,000 lines of random words from licences, 50 of them cut, and two edits. I stopped after 400
  presses, and by lines it takes 5. Real prose of 2,200 and 8,700 lines with no blank line was about right.

### For the owner to decide

These follow the ticket or README.md, so they aren't bugs, but each could mislead a reader.

1. **A centred heading is pinned as an empty row.** Put 32 spaces before "2. RENT", and scroll past it at
   80x24 or any window that wide. Its first row has only spaces, so the pin has a line number and nothing
   to cite. Should a pin skip the indent? README.md doesn't mention this.
2. **A pin can name the wrong clause in real licences.** In the GPL 3, line 219 goes on from "section"
   with "7.  This requirement…", so the rest of section 5 is pinned as 7. In the MPL 2.0, the heading of
   section 7 is in a box of asterisks, so its text is pinned as 5.3.
3. **An underlined heading is left behind when its clause moves.** Swap "1. Rent" and "2. Pets", each with
   "-------" and its own text below, and renumber them. It shows "Rent" edited into "Pets", "2. Rent" added
   and "2. Pets" removed. Long headings that are nearly identical do much the same: swapping "1. Obligations
   of the tenant with respect to the garden" and "2. … garage" shows each edited into the other.
4. **Lists of very common lines get false changes.** Of 5,000 lines with five different values, I cut 600
   and edited two. It showed 845 changes, with 1,300 lines removed and 700 added, and no warning.
5. **A moved passage can lack its link in either mode.** By lines, 4 of 18 paragraphs of the GPL 2 had
   none once I moved them, added six words and wrapped them again. `w` found all 18. By paragraphs, an item
   that moved inside a list has none.
6. **Some highlighted words look the same in both panes,** such as "coop" with and without U+200D, or
   "café" with its accent typed in two ways. The reader can't tell what changed.

### What else I tried, and found right

- About 5,900 generated pairs of odd text (marks, joiners, wide and control characters, stray bytes), with
  random keys, clicks and resizes. None panicked or hung.
- About 3,500 walks with n or p, both ways of comparing, with resizes and Enter twice on the way, in windows
  of 3 to 24 rows. Every altered word was shown, and each pin agreed with the line numbers below it.
- 600 excerpts of licences with paragraphs moved and lightly edited: no line was lost, and only the edits
  were highlighted. Replacing a word throughout nine licences made no false move. I also compared 206
  revisions from this project's history, and a licence with two to four copies of itself.
- Empty files, a byte-order mark, CR and CRLF, UTF-16, links, named pipes, a folder and a tiny window.
  A pipe on standard input is refused, with just "the path or the operation is invalid".
- Shuffled, Chinese and rewritten texts of about 100,000 lines or 7 MB opened within 3 seconds, and random
  bytes within 7. A million edited lines took 21 seconds, then 11 to switch, and 3.2 GB.
