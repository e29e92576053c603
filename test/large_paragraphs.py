#!/usr/bin/env python3
"""Opens long and awkward documents by paragraphs, and switches with w. See opening.py."""
from opening import LINES, check, edited, items, joined, rng, sentence, text, third, with_ends_edited


def refilled(lines, words_to_a_line):
    return joined(" ".join(lines).split(), words_to_a_line)


def spaced(paragraphs):
    return [line for lines in paragraphs for line in lines + [""]]


def check_paragraphs(name, old_lines, new_lines, summary):
    check(f"by paragraphs, {name}", old_lines, new_lines, f"{summary} (by paragraphs)", ["--paragraphs"])


check_paragraphs("no blank line, refilled", text, refilled(text, 11), "No words differ")
check_paragraphs("no blank line, every line edited", text, refilled(edited, 11), " 1 change, 0 moves")
check_paragraphs("no blank line, unrelated", text, [sentence() for _ in text], " 1 change, 0 moves")
check_paragraphs("no blank line, words cut in two", text, [line[:1] + " " + line[1:] for line in text], " 1 change, 0 moves")
check_paragraphs("a long list with a cut", items, with_ends_edited(items[:100] + items[third:]), " 1 change, 0 moves")
check_paragraphs("a long list with many cuts", items, [item for at, item in enumerate(items) if at % 1000 > 99], " 1 change, 0 moves")
check_paragraphs("a long list edited throughout", items, [item.replace("shall", "may") for item in items[:100] + items[200:]], " 1 change, 0 moves")
check_paragraphs("one word over and over", ["a " * 12] * LINES, ["a " * 12 + "b" * (at % 400 == 0) for at in range(LINES - 500)], " 1 change, 0 moves")
check_paragraphs("only common lines", *(rng.choices(["", "yes", "no"], k=LINES) for _ in range(2)), " 0 moves")
check_paragraphs(
    "a long paragraph moved and edited",
    spaced([text[:third], text[third:]]),
    spaced([text[third:], refilled(edited[:third], 11)]),
    " 1 move",
)
paragraphs = [text[at : at + 4] for at in range(0, LINES * 4 // 5, 4)]
narrower = [refilled(lines, 11) for lines in paragraphs]
check_paragraphs("refilled", spaced(paragraphs), spaced(narrower), "No words differ")
check_paragraphs("reversed and refilled", spaced(paragraphs), spaced(narrower[::-1]), f" {len(paragraphs) - 1:,} moves")
check("switching with no blank line", text, edited, " 1 change, 0 moves", keys=b"Gw")
check("switching to lines", spaced(paragraphs), spaced(narrower), "No words differ", ["--paragraphs"], keys=b"Gw")
