"""What the large*.py scripts share. Each opens documents in the built program, $PROGRAM, on a pseudo-terminal.

A script's optional argument is the number of lines. The deadline is generous, and is there to catch
work that grows with the square of the size.
"""
import fcntl
import os
import pty
import random
import select
import struct
import subprocess
import sys
import termios
import time

LINES = int(sys.argv[1]) if len(sys.argv) > 1 else 100_000
DEADLINE_SECONDS = 90

rng = random.Random(1)
vocabulary = ["".join(rng.choices("etaoinshrdlu", k=rng.randint(2, 8))) for _ in range(5000)]


def sentence(word_count=12):
    return " ".join(rng.choices(vocabulary, k=word_count))


def joined(lines, count):
    return [" ".join(lines[at : at + count]) for at in range(0, len(lines), count)]


def with_ends_edited(lines):
    return [lines[0].replace("shall", "may")] + lines[1:-1] + [lines[-1].replace("shall", "may")]


def wait_for(keyboard, text, deadline):
    drawn = b""
    while text.encode() not in drawn:
        is_ready = select.select([keyboard], [], [], max(deadline - time.monotonic(), 0))[0]
        assert is_ready, f"it didn't show {text!r}, but {drawn[-300:]!r}"
        drawn += os.read(keyboard, 65536)


def check(name, old_lines, new_lines, summary, options=(), keys=b"n\rGp"):
    for path, lines in [("old.txt", old_lines), ("new.txt", new_lines)]:
        with open(path, "w", encoding="utf-8") as file:
            file.writelines(line + "\n" for line in lines)

    keyboard, terminal = pty.openpty()
    fcntl.ioctl(terminal, termios.TIOCSWINSZ, struct.pack("4H", 40, 120, 0, 0))
    started = time.monotonic()
    command = [os.environ["PROGRAM"], *options, "old.txt", "new.txt"]
    program = subprocess.Popen(command, stdin=terminal, stdout=terminal)
    os.close(terminal)
    try:
        wait_for(keyboard, summary, started + DEADLINE_SECONDS)
        opened = time.monotonic()
        os.write(keyboard, keys + b"?")
        wait_for(keyboard, "Esc closes", started + DEADLINE_SECONDS)
        print(f"{name}: opened in {opened - started:.2f} s, keys took {time.monotonic() - opened:.3f} s")
    finally:
        program.kill()
        program.wait()
        os.close(keyboard)


text = [sentence() for _ in range(LINES)]
edited = [line + " too" for line in text]
third = LINES // 3
items = [f"Item {at}: the tenant shall pay {100 + 37 * at % 900} pounds for unit {7 * at % 50} by day {1 + at % 28}." for at in range(LINES)]
