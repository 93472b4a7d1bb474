#!/usr/bin/env python3
"""Exports two tutorials to one folder with the built program, $PROGRAM, on a pseudo-terminal.

Only the built program is held to the limits in package.stet, which cover finding where a path leads.
"""
import fcntl
import os
import pathlib
import pty
import select
import shutil
import struct
import subprocess
import termios


def edit(folder, arguments, *turns):
    """Runs the program in a folder. Each turn has keys to type, and some text to wait for."""
    keyboard, terminal = pty.openpty()
    fcntl.ioctl(terminal, termios.TIOCSWINSZ, struct.pack("4H", 24, 80, 0, 0))
    command = [os.environ["PROGRAM"], *arguments]
    program = subprocess.Popen(command, cwd=folder, stdin=terminal, stdout=terminal)
    os.close(terminal)
    try:
        for keys, shown in [(b"", b"none broken"), *turns]:
            screen = b""
            os.write(keyboard, keys)
            while shown not in screen:
                assert select.select([keyboard], [], [], 60)[0], f"{arguments}: no {shown}: {screen}"
                screen += os.read(keyboard, 65536)
    finally:
        program.kill()
        program.wait()
        os.close(keyboard)


def contents(folder):
    return {path: path.read_bytes() for path in pathlib.Path(folder).rglob("*") if path.is_file()}


CTRL_E = b"\x05"
EXPORTS = (CTRL_E, b"Exported")

os.mkdir("book")
pathlib.Path("book/one.md").write_text("# Alpha\nCreate `a`:\n```\n1\n```\n")
pathlib.Path("book/two.md").write_text("# Beta\nCreate `b`:\n```\n2\n```\n")
os.symlink("book", "shelf")
os.symlink("book/one.md", "latest.md")

edit(".", ["latest.md", "--out", "shelf/checkpoints/"], EXPORTS)
first = contents("book/checkpoints")
edit("book", ["one.md"], EXPORTS)
edit("book", ["./one.md"], EXPORTS)
edit("book", [os.path.abspath("book/one.md")], EXPORTS)
edit(".", ["book/one.md", "--out", os.path.abspath("book/checkpoints")], EXPORTS)
edit("book", ["two.md"], (CTRL_E, b"../one.md"))
assert contents("book/checkpoints") == first

os.rename("book", "moved")
shutil.copytree("moved", "copies/book")
edit("moved", ["one.md"], EXPORTS)
edit("copies/book", ["one.md"], EXPORTS)

edit("moved", ["two.md"], (CTRL_E, b"../one.md"), (b"o", b"Exported"))
assert sorted(os.listdir("moved/checkpoints")) == [".addsup-export", "01-beta"]
edit("moved", ["two.md"], EXPORTS)
edit("moved", ["one.md"], (CTRL_E, b"../two.md"))

# Neither this tutorial nor its folder exists when the program starts.
edit(".", ["new.md"], (b"# New", b"unsaved"), EXPORTS)
edit(".", ["new.md"], EXPORTS)
