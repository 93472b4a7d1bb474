#!/usr/bin/env python3
"""Edits and exports a book-length tutorial with the built program, $PROGRAM, on a pseudo-terminal.

The expected checkpoints come from following the steps here, as they're made up.
"""
import fcntl
import os
import pathlib
import pty
import random
import select
import struct
import subprocess
import termios
import textwrap
import time

CHAPTERS, STEPS_PER_CHAPTER, FILES = 40, 50, 12

random.seed(1)
numbers = iter(range(10**9))


def new_lines(count):
    return [f"    value_{next(numbers)} = compute('é', {random.random()})" for _ in range(count)]


def block(lines):
    return "```python\n" + "".join(line + "\n" for line in lines) + "```\n"


def make_step(files):
    name = f"src/part{random.randrange(FILES)}.py"
    lines = files.get(name)
    if lines is None:
        files[name] = new_lines(30)
        return f"Create `{name}`:\n\n{block(files[name])}"

    start = random.randrange(len(lines) - 2)
    if random.random() < 0.25:
        end = min(start + random.randint(3, 12), len(lines))
        quote = block([lines[start], "    ...", lines[end - 1]])
    else:
        end = start + random.randint(1, 3)
        quote = block(lines[start:end])
    if random.random() < 0.6:
        lines[end:end] = code = new_lines(random.randint(1, 12))
        return f"In `{name}`, after:\n\n{quote}\nadd:\n\n{block(code)}"
    lines[start:end] = code = new_lines(random.randint(0, 6))
    return f"In `{name}`, replace:\n\n{quote}\nwith:\n\n{block(code)}"


def whole_file_steps(files, chapter):
    """Ends a chapter with each kind of step on a whole file, and a listing of the longest one."""
    old, new, scratch = f"log{chapter - 1}/notes", f"log{chapter}/notes", f"scratch{chapter}.txt"
    steps = []
    if old in files:
        steps += [f"Rename `{old}` to `{new}`.\n", f"Delete the file `scratch{chapter - 1}.txt`.\n"]
        files[new] = files.pop(old)
        del files[f"scratch{chapter - 1}.txt"]
    else:
        steps.append(f"Create `{new}`:\n\n{block([])}")
        files[new] = []

    top, end, files[scratch] = new_lines(2), new_lines(2), new_lines(3)
    files[new] = top + files[new] + end
    longest = max(files, key=lambda name: len(files[name]))
    return steps + [
        f"Add to the top of `{new}`:\n\n{block(top)}",
        f"Add this to the end of `{new}`:\n\n{block(end)}",
        f"Create `{scratch}`:\n\n{block(new_lines(1))}",
        f"Replace the contents of `{scratch}` with:\n\n{block(files[scratch])}",
        f"Your `{longest}` should now look like this:\n\n{block(files[longest])}",
    ]


def as_typed(step):
    """Puts some words before a step, and in half of the steps wraps them with its instruction."""
    words = "Some words about what comes next. " * 10
    if random.random() < 0.5:
        return f"{words}\n\n{step}"
    instruction, rest = step.split("\n", 1)
    paragraph = f"{words}<!-- check this --> **{instruction}**"
    return f"{textwrap.fill(paragraph, random.randint(20, 100))}\n{rest}"


def make_book():
    parts, files, expected = [], {}, {}
    for chapter in range(1, CHAPTERS + 1):
        parts.append(f"# Part {chapter}\n")
        for _ in range(STEPS_PER_CHAPTER):
            parts.append(as_typed(make_step(files)))
        parts += map(as_typed, whole_file_steps(files, chapter))
        for name, lines in files.items():
            expected[f"{chapter:02}-part-{chapter}/{name}"] = "".join(line + "\n" for line in lines)
    return "\n".join(parts), expected


def press(keys, shown):
    """Types the keys, and waits until the program draws some text."""
    started, screen = time.monotonic(), b""
    os.write(keyboard, keys)
    while shown not in screen:
        assert select.select([keyboard], [], [], 60)[0], f"it didn't show {shown}: {screen[-2000:]}"
        screen += os.read(keyboard, 65536)
    print(f"{time.monotonic() - started:.3f} s to show {shown}")


book, expected = make_book()
pathlib.Path("book.md").write_bytes(book.encode())
keyboard, terminal = pty.openpty()
fcntl.ioctl(terminal, termios.TIOCSWINSZ, struct.pack("4H", 40, 160, 0, 0))
command = [os.environ["PROGRAM"], "book.md", "--out", "out"]
program = subprocess.Popen(command, stdin=terminal, stdout=terminal)
os.close(terminal)
try:
    press(b"", b"none broken")
    press(b"\x1b[1;5F", b"after step 2279")  # Ctrl-End
    press(b"\x1b[A\x1b[A!", b"differs")  # This spoils the last line of the last listing.
    press(b"\x0ff", b"whole")  # Ctrl-O and f mend it.
    press(b"\x1b[1;5H\x06src/part\r", b"after step 1 ")  # Ctrl-Home, and find the first step
    press(b"x", b"(unsaved)")  # It creates another file now, which breaks later steps.
    press(b"\x05", b"Nothing")  # Ctrl-E
    assert not os.path.exists("out")
    press(b"\x1a", b"applies")  # Ctrl-Z
    press(b"\x05", b"Exported")
    press(b"\x1b[1;5FThe end.", b"The end.")
    press(b"\x05", b"Exported")  # This replaces the first export.
    os.write(keyboard, b"\x11")
    try:
        while os.read(keyboard, 65536):
            pass
    except OSError:
        pass  # On Linux, this is how a read says that the program has closed the terminal.
    assert program.wait() == 0
finally:
    program.kill()

out = pathlib.Path("out")
paths = [path for path in out.glob("*/**/*") if path.is_file()]
written = {str(path.relative_to(out)): path.read_bytes().decode() for path in paths}
assert written == expected
assert pathlib.Path("book.md").read_bytes().decode() == book + "The end."
