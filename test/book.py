#!/usr/bin/env python3
"""Edits and exports a book-length tutorial with the built program, $PROGRAM, on a pseudo-terminal.

The expected checkpoints come from following the steps here, as they're made up.
"""
import os
import pathlib
import random
import textwrap
import time

from driver import CTRL_E, CTRL_END, CTRL_F, CTRL_HOME, CTRL_O, CTRL_Z, UP, Editor

CHAPTERS, STEPS_PER_CHAPTER, FILES = 40, 50, 12

random.seed(1)
numbers = iter(range(10**9))


def new_lines(count):
    return [f"    value_{next(numbers)} = compute('é', {random.random()})" for _ in range(count)]


def block(lines):
    return "```python\n" + "".join(line + "\n" for line in lines) + "```\n"


def make_step(files):
    name = f"src/part{random.randrange(FILES)}.py"
    lines = files.get(name)
    if lines is None:
        files[name] = new_lines(30)
        return f"Create `{name}`:\n\n{block(files[name])}"

    start = random.randrange(len(lines) - 2)
    if random.random() < 0.25:
        end = min(start + random.randint(3, 12), len(lines))
        quote = block([lines[start], "    ...", lines[end - 1]])
    else:
        end = start + random.randint(1, 3)
        quote = block(lines[start:end])
    if random.random() < 0.6:
        lines[end:end] = code = new_lines(random.randint(1, 12))
        return f"In `{name}`, after:\n\n{quote}\nadd:\n\n{block(code)}"
    lines[start:end] = code = new_lines(random.randint(0, 6))
    return f"In `{name}`, replace:\n\n{quote}\nwith:\n\n{block(code)}"


def whole_file_steps(files, chapter):
    """Ends a chapter with each kind of step on a whole file, and a listing of the longest one."""
    old, new, scratch = f"log{chapter - 1}/notes", f"log{chapter}/notes", f"scratch{chapter}.txt"
    steps = []
    if old in files:
        steps += [f"Rename `{old}` to `{new}`.\n", f"Delete the file `scratch{chapter - 1}.txt`.\n"]
        files[new] = files.pop(old)
        del files[f"scratch{chapter - 1}.txt"]
    else:
        steps.append(f"Create `{new}`:\n\n{block([])}")
        files[new] = []

    top, end, files[scratch] = new_lines(2), new_lines(2), new_lines(3)
    files[new] = top + files[new] + end
    longest = max(files, key=lambda name: len(files[name]))
    return steps + [
        f"Add to the top of `{new}`:\n\n{block(top)}",
        f"Add this to the end of `{new}`:\n\n{block(end)}",
        f"Create `{scratch}`:\n\n{block(new_lines(1))}",
        f"Replace the contents of `{scratch}` with:\n\n{block(files[scratch])}",
        f"Your `{longest}` should now look like this:\n\n{block(files[longest])}",
    ]


def as_typed(step):
    """Puts some words before a step, and in half of the steps wraps them with its instruction."""
    words = "Some words about what comes next. " * 10
    if random.random() < 0.5:
        return f"{words}\n\n{step}"
    instruction, rest = step.split("\n", 1)
    paragraph = f"{words}<!-- check this --> **{instruction}**"
    return f"{textwrap.fill(paragraph, random.randint(20, 100))}\n{rest}"


def make_book():
    parts, files, expected = [], {}, {}
    for chapter in range(1, CHAPTERS + 1):
        parts.append(f"# Part {chapter}\n")
        for _ in range(STEPS_PER_CHAPTER):
            parts.append(as_typed(make_step(files)))
        parts += map(as_typed, whole_file_steps(files, chapter))
        for name, lines in files.items():
            expected[f"{chapter:02}-part-{chapter}/{name}"] = "".join(line + "\n" for line in lines)
    return "\n".join(parts), expected


def timed_press(editor, keys, shown):
    started = time.monotonic()
    editor.press(keys, shown)
    print(f"{time.monotonic() - started:.3f} s to show {shown}")


book, expected = make_book()
pathlib.Path("book.md").write_bytes(book.encode())
with Editor(["book.md", "--out", "out"], columns=160, rows=40) as editor:
    timed_press(editor, b"", b"none broken")
    timed_press(editor, CTRL_END, b"after step 2279")
    timed_press(editor, UP + UP + b"!", b"differs")  # This spoils the last listing's last line.
    timed_press(editor, CTRL_O + b"f", b"whole")  # This mends it.
    timed_press(editor, CTRL_HOME + CTRL_F + b"src/part\r", b"after step 1 ")
    timed_press(editor, b"x", b"(unsaved)")  # Step 1 creates another file, and later ones break.
    timed_press(editor, CTRL_E, b"Nothing")
    assert not os.path.exists("out")
    timed_press(editor, CTRL_Z, b"applies")
    timed_press(editor, CTRL_E, b"Exported")
    timed_press(editor, CTRL_END + b"The end.", b"The end.")
    timed_press(editor, CTRL_E, b"Exported")  # This replaces the first export.
    assert editor.quit() == 0

out = pathlib.Path("out")
paths = [path for path in out.glob("*/**/*") if path.is_file()]
written = {str(path.relative_to(out)): path.read_bytes().decode() for path in paths}
assert written == expected
assert pathlib.Path("book.md").read_bytes().decode() == book + "The end."
