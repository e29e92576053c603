# Notes

## Rules that must always hold
These hold by lines and by paragraphs. By paragraphs, 9 and 10 are about whole paragraphs, and one that
was only refilled counts as unchanged there. Text that's under a pinned clause isn't on the screen,
for 6 and 8. Rules 14 to 16 hold within README.md's limits.

1. Each pane, read without its padding, is exactly its own file, line for line. A pinned clause only
   covers the top row, which scrolling up shows again.
2. Lines or paragraphs that are matched in place begin on the same row, however they wrap.
3. A line belongs to at most one move.
4. Blank or very common lines never establish a move alone. Nor does a very common paragraph, or one
   whose lines are all very common or wordless.
5. A line that's shown as unchanged really is unchanged. One that's identical only through renumbering
   counts as unchanged. A pinned clause doesn't say either way.
6. I can't miss a change: each one is on the overview strip. If I press n from the top until it says
   that there are no more, every change has been selected and all altered text has been on the screen,
   at any window size that shows the panes. So too for p from the end.
7. Each n or p takes me on, so I always reach that message.
8. A link brings the same words at the move's other end onto the screen, and Enter then brings me back
   to where I was.
9. Taking a line along never creates a move, and never takes a line that's unchanged in place, unless
   it's blank.
10. One block put in or taken out is one change, and every other line is shown as unchanged.
11. By paragraphs, files that differ only in filling have no changes, and no altered word is ever shown
    as unchanged or as only refilled.
12. Every edit highlights something that I can see. Filling that's ignored is never highlighted alone.
13. What's pinned is always the nearest clause above, from that pane's own file. Pinning alters no change
    and no move.
14. Cutting or adding one clause and renumbering never shows another clause's heading as removed, added
    or renamed, if their words differ.
15. Cutting or adding passages never makes those that stayed in order look moved.
16. After one cut or insertion and a few edited words in a list of distinct items, nothing else is
    highlighted. Where the cut could begin at several words, any of those will do.

## Other rules
By paragraphs, the rules for matching, moves and links apply to whole paragraphs in place of lines.

What counts as a difference:
- By lines, any difference inside a line is a change, even of case, spacing or punctuation. Line breaks
  count too, so a word that only passed to the next line is shown as altered.
- Line endings and a byte-order mark are named in the pane's heading, and aren't changes.
- A line with only a no-break space or a form feed is blank, so it ends a paragraph. A no-break space
  counts inside a paragraph.
- By paragraphs, a blank line whose spaces differ from its partner's counts as refilled. What was only
  refilled has no altered text, even if it moved.
- By paragraphs, filling is only highlighted between two highlighted words on the same row. Where words
  were joined or split, as "non-" and "exclusive" may be, the words on both sides of that place are
  highlighted. Each wide character counts as a word there.

Matching in place:
- Lines in the same place that share under 25% of their words and pairs of words are shown as removed
  and added, with no words picked out. An edited line may be shown that way too, within README.md's
  limits, or if many others near it have all of its words.
- Digits go before words. Given the choice, a line is matched in place with one that differs from it only
  in digits. But if four or more of a file's lines differ only in digits, as items written to a formula
  do, that only breaks a tie. Otherwise an edited item would go with its neighbor.
- If the files differ only by one block, and by numbers that are greater by one in the longer file, that's
  shown as a cut and a renumbering. This goes before identical lines, and the 25% doesn't apply to it.
- Where a repeated line could be matched with either of two copies, it takes the one that lets an edited
  line keep its partner. Otherwise, lines that were put in or taken out are shown together if they can be,
  and in the lowest place. Next to a move, they may be shown higher.

Moves:
- A line is very common if either file has it four or more times, ignoring case, spacing and punctuation.
  So "N/A" is a copy of "na", and "1.10" of "11.0". An accent or a vowel sign is part of its letter,
  however it was typed.
- An edited line establishes a move only if one version has five words or more, and the two share
  60% of their words and pairs of words, or else if the two have the same words in the same order.
  A line with no letter or digit never does.
- When passages swap places, the one with more unchanged text usually stays level, and the other moves.
- Text that two records have in common doesn't count for that. To make other lines move, text needs a
  clue: a word or pair of words that one line of each file has, and no other line. An edited line needs
  its own. Repeated lines need none, unless in both files they're within 100 lines below a line that's
  one of a kind and has no partner, such as a name.
- A passage is still one move if it lost or gained up to three lines at one place, apart from blanks.
- A move takes along the nearest line above it that isn't blank, with the blank lines between, if
  those lines at its two ends share 25%. The same holds below it, and so on outward.
- A line that's matched in place is only taken along if its version at the move's other end differs
  in nothing but digits, and the one in place differs in more. Its former partner is matched afresh,
  and the other lines that aren't blank keep theirs.
- If two moves could take a line, an identical version wins, and then one that differs only in digits.
  A tie goes to the lower move, whose heading it may be, unless both versions are identical to it.

n and p:
- Each end of a move is a change, and so is each edit inside a move. The number of changes, and the
  number of each, don't depend on the window.
- A scroll keeps the selection for as long as that change is on the screen. After that, n and p go on
  from what's in view. n never goes back into a change that began above the screen, nor p into one that
  ends below it. Neither wraps around.
- n and p put a change's start a quarter of the way down the panes. If that would hide its first
  altered text (for p, its last), they go to that text instead. n puts altered text a quarter of the
  way down, and p a quarter of the way up. A click on the strip always goes to the change's start.
- Altered text is shown a row at a time. A highlighted space counts, and so does each part of a word
  that's cut across rows.

Links:
- After Enter or a click has followed a link, Enter brings back the same rows and the same selection,
  even if that was none. A scroll, a jump or a resize forgets that place. Enter then follows the
  selected change's link, or else the first link on the screen.
- Words that were replaced lead to the start of what replaced them, and words that the other end lacks
  to where they'd be. A line with no partner leads to the start of a line: the partner of the nearest
  matched line above it, or else the other end's first.

Pins:
- A pin covers its pane's whole top row, even if that's padding.
- Text that's under a pin counts as off the screen. So a page is a row shorter where it would skip that
  text, p shows it before going on, and Enter doesn't follow its link. A link or a click on the strip
  puts its text on the second row instead, and a move's label goes on its first row that no pin covers.
- But that row is still the top row for w and a resize, and n still stops at a change that begins there.
  A selected change that I scroll under a pin stays selected, though its bar isn't drawn on that row.

The screen:
- A resize keeps the same words on the top row. If that would push the selected change off the screen,
  it goes to that change's start. If the panes now disagree, it shows text again so as not to pass any.
  It scrolls just enough to show the selected change if a pin would cover it, and the first words that
  no pin covered if rewrapping would hide them.
- By paragraphs, every status ends with " (by paragraphs)", and "No lines differ" is "No words differ".
  A move's label gives the file's line numbers, and not those of its paragraphs.
- Files are read as UTF-8. Any other byte is shown as `<E9>`, and a control or zero-width character
  that isn't joined to the one before it as `<U+200B>`. So are a letter's marks, if it has more than
  fifteen. Tabs stop at every fourth column.
- A window that leaves a pane fewer than ten columns of text shows a message instead.
- The exit code is 0 after q, whether or not the files differ, 130 after Ctrl-C, 1 with no terminal,
  and 2 for wrong arguments or a file that can't be read.
