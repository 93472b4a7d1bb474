#!/usr/bin/env python3
"""Exports two tutorials to one folder with the built program, $PROGRAM, on a pseudo-terminal.

Only the built program is held to the limits in package.stet, which cover finding where a path leads.
"""
import os
import pathlib
import shutil

from driver import CTRL_E, Editor


def edit(folder, arguments, *turns):
    """Runs the program in a folder. Each turn has keys to type, and some text to wait for."""
    with Editor(arguments, folder) as editor:
        for keys, shown in [(b"", b"none broken"), *turns]:
            editor.press(keys, shown)


def contents(folder):
    return {path: path.read_bytes() for path in pathlib.Path(folder).rglob("*") if path.is_file()}


EXPORTS = (CTRL_E, b"Exported")

os.mkdir("book")
pathlib.Path("book/one.md").write_text("# Alpha\nCreate `a`:\n```\n1\n```\n")
pathlib.Path("book/two.md").write_text("# Beta\nCreate `b`:\n```\n2\n```\n")
os.symlink("book", "shelf")
os.symlink("book/one.md", "latest.md")

edit(".", ["latest.md", "--out", "shelf/checkpoints/"], EXPORTS)
first = contents("book/checkpoints")
edit("book", ["one.md"], EXPORTS)
edit("book", ["./one.md"], EXPORTS)
edit("book", [os.path.abspath("book/one.md")], EXPORTS)
edit(".", ["book/one.md", "--out", os.path.abspath("book/checkpoints")], EXPORTS)
edit("book", ["two.md"], (CTRL_E, b"../one.md"))
assert contents("book/checkpoints") == first

os.rename("book", "moved")
shutil.copytree("moved", "copies/book")
edit("moved", ["one.md"], EXPORTS)
edit("copies/book", ["one.md"], EXPORTS)

edit("moved", ["two.md"], (CTRL_E, b"../one.md"), (b"o", b"Exported"))
assert sorted(os.listdir("moved/checkpoints")) == [".addsup-export", "01-beta"]
edit("moved", ["two.md"], EXPORTS)
edit("moved", ["one.md"], (CTRL_E, b"../two.md"))

# Neither this tutorial nor its folder exists when the program starts.
edit(".", ["new.md"], (b"# New", b"unsaved"), EXPORTS)
edit(".", ["new.md"], EXPORTS)
