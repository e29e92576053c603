#!/usr/bin/env python3
"""Opens long and awkward documents by lines. See opening.py."""
from opening import LINES, check, edited, items, rng, sentence, text, third, with_ends_edited


def numbered(sections):
    return [line for at, (title, body) in enumerate(sections) for line in [f"Clause {at}. {title}", body]]


def numbered_lines(lines):
    return [f"{at}. {line}" for at, line in enumerate(lines)]


def form(names):
    return [line for name in names for line in [name, "Pets: no", "Parking: no", "Signed: yes", ""]]


def ruled(lines, count=10):
    return [line for at in range(0, len(lines), count) for line in lines[at : at + count] + ["---"]]


check("unchanged", text, text, "No lines differ")
check("a third moved and edited", text, text[third:] + edited[:third], " 2 changes, 1 move")
check("every line edited", text, edited, " 1 change, 0 moves")
check("reversed", text, text[::-1], f" {LINES - 1:,} moves")
sections = [(f"Title{at}", line) for at, line in enumerate(text[: LINES // 2])]
check("sections reversed and renumbered", numbered(sections), numbered(sections[::-1]), f" {LINES // 2 - 1:,} moves")
check("unrelated", text, [sentence() for _ in range(third)], " 1 change, 0 moves")
check("only common lines", *(rng.choices(["", "yes", "no"], k=LINES) for _ in range(2)), " 0 moves")
digits = rng.choices("0123456789", k=LINES)
check("one block among common lines", digits[:third] + digits[2 * third :], digits, " 1 change, 0 moves")

half = items[: LINES // 2]
check("a cut in a doubled text", half * 2, with_ends_edited(half[:10] + half[third:] + half), " 3 changes, 0 moves")
check("a whole copy cut", half * 2, with_ends_edited(half), " 2 changes, 0 moves")
names = [f"Name: p{at}" for at in range(LINES // 5)]
check("a record cut and one added", form(names[:50] + names[51:]), form(names[:1] + names[2:]), " 2 changes, 0 moves")
titles = [line[:20] for line in text[: LINES // 2]]
check("an underlined heading cut", ruled(numbered_lines(titles), 1), ruled(numbered_lines(titles[1:]), 1), " 0 moves")
check("a numbered item cut", numbered_lines(text), numbered_lines(text[1:]), " 1 change, 0 moves")
check("every line edited, and a rule added", text + ["---"], ["---"] + edited + ["---"], " 1 change, 0 moves")
check("every section edited, one added and one cut", ruled(text[:-10]), ruled(["New"] + edited[:-20]), " 0 moves")
check("unrelated sections", ruled(text), ruled([sentence() for _ in text[10:]]), " 0 moves")
check("two edits in every line", text, [f"Now {line} too" for line in text], " 1 change, 0 moves")

# Each of these keys asks what's pinned, far below the last clause or among very many.
clauses = numbered_lines(text)
for name, lines in [("no clause", text), ("one clause", clauses[:1] + text), ("only clauses", clauses)]:
    check(f"paging with {name}", lines, lines, "No lines differ", keys=b"G" + b"b " * 500)
