#!/usr/bin/env python3
"""Opens long and awkward documents in the built program, $PROGRAM, on a pseudo-terminal.

The optional argument is the number of lines. The deadline is generous, and is there to catch work
that grows with the square of the size.
"""
import fcntl
import itertools
import os
import pty
import random
import select
import struct
import subprocess
import sys
import termios
import time

LINES = int(sys.argv[1]) if len(sys.argv) > 1 else 100_000
DEADLINE_SECONDS = 90

rng = random.Random(1)
vocabulary = ["".join(rng.choices("etaoinshrdlu", k=rng.randint(2, 8))) for _ in range(5000)]


def sentence(word_count=12):
    return " ".join(rng.choices(vocabulary, k=word_count))


def joined(lines, count):
    return [" ".join(lines[at : at + count]) for at in range(0, len(lines), count)]


def numbered(sections):
    return [line for at, (title, body) in enumerate(sections) for line in [f"Clause {at}. {title}", body]]


def numbered_lines(lines):
    return [f"{at}. {line}" for at, line in enumerate(lines)]


def form(names):
    return [line for name in names for line in [name, "Pets: no", "Parking: no", "Signed: yes", ""]]


def ruled(lines, count=10):
    return [line for at in range(0, len(lines), count) for line in lines[at : at + count] + ["---"]]


def with_ends_edited(lines):
    return [lines[0].replace("shall", "may")] + lines[1:-1] + [lines[-1].replace("shall", "may")]


def refilled(lines, words_to_a_line):
    return joined(" ".join(lines).split(), words_to_a_line)


def spaced(paragraphs):
    return [line for lines in paragraphs for line in lines + [""]]


def wait_for(keyboard, text, deadline):
    drawn = b""
    while text.encode() not in drawn:
        is_ready = select.select([keyboard], [], [], max(deadline - time.monotonic(), 0))[0]
        assert is_ready, f"it didn't show {text!r}, but {drawn[-300:]!r}"
        drawn += os.read(keyboard, 65536)


def check(name, old_lines, new_lines, summary, options=(), keys=b"n\rGp"):
    for path, lines in [("old.txt", old_lines), ("new.txt", new_lines)]:
        with open(path, "w", encoding="utf-8") as file:
            file.writelines(line + "\n" for line in lines)

    keyboard, terminal = pty.openpty()
    fcntl.ioctl(terminal, termios.TIOCSWINSZ, struct.pack("4H", 40, 120, 0, 0))
    started = time.monotonic()
    command = [os.environ["PROGRAM"], *options, "old.txt", "new.txt"]
    program = subprocess.Popen(command, stdin=terminal, stdout=terminal)
    os.close(terminal)
    try:
        wait_for(keyboard, summary, started + DEADLINE_SECONDS)
        opened = time.monotonic()
        os.write(keyboard, keys + b"?")
        wait_for(keyboard, "Esc closes", started + DEADLINE_SECONDS)
        print(f"{name}: opened in {opened - started:.2f} s, keys took {time.monotonic() - opened:.3f} s")
    finally:
        program.kill()
        program.wait()
        os.close(keyboard)


def check_paragraphs(name, old_lines, new_lines, summary):
    check(f"by paragraphs, {name}", old_lines, new_lines, f"{summary} (by paragraphs)", ["--paragraphs"])


text = [sentence() for _ in range(LINES)]
edited = [line + " too" for line in text]
third = LINES // 3
check("unchanged", text, text, "No lines differ")
check("a third moved and edited", text, text[third:] + edited[:third], " 2 changes, 1 move")
check("every line edited", text, edited, " 1 change, 0 moves")
check("reversed", text, text[::-1], f" {LINES - 1:,} moves")
sections = [(f"Title{at}", line) for at, line in enumerate(text[: LINES // 2])]
check("sections reversed and renumbered", numbered(sections), numbered(sections[::-1]), f" {LINES // 2 - 1:,} moves")
check("a long line moved and edited", [" ".join(text[:third])] + text[third:], text[third:] + [" ".join(edited[:third])], " 1 move")
check("unrelated", text, [sentence() for _ in range(third)], " 1 change, 0 moves")
check("only common lines", *(rng.choices(["", "yes", "no"], k=LINES) for _ in range(2)), " 0 moves")
digits = rng.choices("0123456789", k=LINES)
check("one block among common lines", digits[:third] + digits[2 * third :], digits, " 1 change, 0 moves")
check("one long line", [" ".join(text)], [" ".join(edited)], " 1 change, 0 moves")
check("one long line, edited at its end", [" ".join(text)], [" ".join(text) + " too"], " 1 change")
check("one endless grapheme", ["e" + "\u0301" * LINES], ["e"], " 1 change, 0 moves")
check("every line break lost", text, [" ".join(text)], " 1 change, 0 moves")

items = [f"Item {at}: the tenant shall pay {100 + 37 * at % 900} pounds for unit {7 * at % 50} by day {1 + at % 28}." for at in range(LINES)]
half = items[: LINES // 2]
check("a cut in a doubled text", half * 2, with_ends_edited(half[:10] + half[third:] + half), " 3 changes, 0 moves")
check("a whole copy cut", half * 2, with_ends_edited(half), " 2 changes, 0 moves")
names = [f"Name: p{at}" for at in range(LINES // 5)]
check("a record cut and one added", form(names[:50] + names[51:]), form(names[:1] + names[2:]), " 2 changes, 0 moves")
titles = [line[:20] for line in text[: LINES // 2]]
check("an underlined heading cut", ruled(numbered_lines(titles), 1), ruled(numbered_lines(titles[1:]), 1), " 0 moves")
check("a numbered item cut", numbered_lines(text), numbered_lines(text[1:]), " 1 change, 0 moves")
check("every line edited, and a rule added", text + ["---"], ["---"] + edited + ["---"], " 1 change, 0 moves")
check("every section edited, one added and one cut", ruled(text[:-10]), ruled(["New"] + edited[:-20]), " 0 moves")
check("unrelated sections", ruled(text), ruled([sentence() for _ in text[10:]]), " 0 moves")
check("two edits in every line", text, [f"Now {line} too" for line in text], " 1 change, 0 moves")

# Each of these keys asks what's pinned, far below the last clause or among very many.
clauses = numbered_lines(text)
for name, lines in [("no clause", text), ("one clause", clauses[:1] + text), ("only clauses", clauses)]:
    check(f"paging with {name}", lines, lines, "No lines differ", keys=b"G" + b"b " * 500)

# Lines of very different lengths share their phrases here, whichever file has the longer ones.
for old_count, new_count in itertools.permutations([1, 100, LINES // 2], 2):
    name = f"{old_count} sentences to a line, against {new_count}"
    check(name, joined(text, old_count), joined(text, new_count), " 1 change, 0 moves")

check_paragraphs("no blank line, refilled", text, refilled(text, 11), "No words differ")
check_paragraphs("no blank line, every line edited", text, refilled(edited, 11), " 1 change, 0 moves")
check_paragraphs("no blank line, unrelated", text, [sentence() for _ in text], " 1 change, 0 moves")
check_paragraphs("no blank line, words cut in two", text, [line[:1] + " " + line[1:] for line in text], " 1 change, 0 moves")
check_paragraphs("a long list with a cut", items, with_ends_edited(items[:100] + items[third:]), " 1 change, 0 moves")
check_paragraphs("a long list with many cuts", items, [item for at, item in enumerate(items) if at % 1000 > 99], " 1 change, 0 moves")
check_paragraphs("a long list edited throughout", items, [item.replace("shall", "may") for item in items[:100] + items[200:]], " 1 change, 0 moves")
check_paragraphs("one word over and over", ["a " * 12] * LINES, ["a " * 12 + "b" * (at % 400 == 0) for at in range(LINES - 500)], " 1 change, 0 moves")
check_paragraphs("only common lines", *(rng.choices(["", "yes", "no"], k=LINES) for _ in range(2)), " 0 moves")
check_paragraphs(
    "a long paragraph moved and edited",
    spaced([text[:third], text[third:]]),
    spaced([text[third:], refilled(edited[:third], 11)]),
    " 1 move",
)
paragraphs = [text[at : at + 4] for at in range(0, LINES * 4 // 5, 4)]
narrower = [refilled(lines, 11) for lines in paragraphs]
check_paragraphs("refilled", spaced(paragraphs), spaced(narrower), "No words differ")
check_paragraphs("reversed and refilled", spaced(paragraphs), spaced(narrower[::-1]), f" {len(paragraphs) - 1:,} moves")
check("switching with no blank line", text, edited, " 1 change, 0 moves", keys=b"Gw")
check("switching to lines", spaced(paragraphs), spaced(narrower), "No words differ", ["--paragraphs"], keys=b"Gw")
