#!/usr/bin/env python3
"""Opens documents that have very long lines. See opening.py."""
import itertools

from opening import LINES, check, edited, joined, text, third

check("a long line moved and edited", [" ".join(text[:third])] + text[third:], text[third:] + [" ".join(edited[:third])], " 1 move")
check("one long line", [" ".join(text)], [" ".join(edited)], " 1 change, 0 moves")
check("one long line, edited at its end", [" ".join(text)], [" ".join(text) + " too"], " 1 change")
check("one endless grapheme", ["e" + "\u0301" * LINES], ["e"], " 1 change, 0 moves")
check("every line break lost", text, [" ".join(text)], " 1 change, 0 moves")

# Lines of very different lengths share their phrases here, whichever file has the longer ones.
for old_count, new_count in itertools.permutations([1, 100, LINES // 2], 2):
    name = f"{old_count} sentences to a line, against {new_count}"
    check(name, joined(text, old_count), joined(text, new_count), " 1 change, 0 moves")
