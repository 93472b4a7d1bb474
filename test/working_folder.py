#!/usr/bin/env python3
"""Removes, remakes and moves the working folder of the built program, $PROGRAM, while it runs.

Only the built program is held to the limits in package.stet, which have to allow the new folder.
"""
import fcntl
import os
import pathlib
import pty
import select
import shutil
import signal
import struct
import subprocess
import tempfile
import termios

OPENED = "# One\n\nCreate `a.py`:\n\n```\nx = 1\n```\n"
TYPED = OPENED + "Mine."
CTRL_E, CTRL_S, CTRL_END, ESC, F1 = b"\x05", b"\x13", b"\x1b[1;5F", b"\x1b", b"\x1bOP"


class Editor:
    """Opens a tutorial from the folder `docs` of a new folder, `top`, and types at its end."""

    def __enter__(self):
        self.top = pathlib.Path(tempfile.mkdtemp(dir=".")).absolute()
        self.docs = self.top / "docs"
        self.make_docs()
        self.keyboard, terminal = pty.openpty()
        fcntl.ioctl(terminal, termios.TIOCSWINSZ, struct.pack("4H", 24, 80, 0, 0))
        command = [os.environ["PROGRAM"], "t.md"]
        self.program = subprocess.Popen(
            command, cwd=self.docs, stdin=terminal, stdout=terminal, stderr=subprocess.DEVNULL
        )
        os.close(terminal)
        self.press(b"", b"none broken")
        self.press(CTRL_END + b"Mine.", b"(unsaved)")
        return self

    def __exit__(self, *_):
        self.program.kill()
        self.program.wait()
        os.close(self.keyboard)

    def press(self, keys, shown):
        screen = b""
        os.write(self.keyboard, keys)
        while shown not in screen:
            assert select.select([self.keyboard], [], [], 30)[0], f"no {shown}: {screen[-300:]}"
            screen += os.read(self.keyboard, 65536)

    def hang_up(self):
        self.press(F1, b"Help")  # All that was typed has been read by now.
        self.program.send_signal(signal.SIGHUP)
        self.program.wait(30)

    def make_docs(self, text=OPENED):
        self.docs.mkdir(parents=True)
        (self.docs / "t.md").write_text(text)

    def remake_docs(self, text=OPENED):
        shutil.rmtree(self.docs)
        self.make_docs(text)


with Editor() as editor:
    editor.remake_docs()
    editor.press(CTRL_S, b"Saved")
    assert (editor.docs / "t.md").read_text() == TYPED
    editor.press(CTRL_E, b"Exported")
    assert (editor.docs / "checkpoints/01-one/a.py").read_text() == "x = 1\n"

with Editor() as editor:
    editor.remake_docs("Theirs.")
    editor.press(CTRL_S, b"Another")
    editor.press(ESC, b"Mine.")
    assert (editor.docs / "t.md").read_text() == "Theirs."

with Editor() as editor:
    editor.remake_docs()
    editor.hang_up()
    assert (editor.docs / "addsup-recovered/1-t.md").read_text() == TYPED

with Editor() as editor:
    editor.docs.rename(editor.top / "guide")
    editor.press(CTRL_S, b"Saved")
    assert (editor.top / "guide/t.md").read_text() == TYPED and not editor.docs.exists()

# An export that moves with the folder is still this tutorial's, whatever takes the folder's place.
with Editor() as editor:
    editor.press(CTRL_E, b"Exported")
    editor.docs.rename(editor.top / "guide")
    editor.make_docs("Theirs.")
    editor.press(b"\r\r# Two", b"(unsaved)")
    editor.press(CTRL_E, b"Exported")
    assert (editor.top / "guide/checkpoints/02-two/a.py").read_text() == "x = 1\n"
    assert os.listdir(editor.docs) == ["t.md"] and (editor.docs / "t.md").read_text() == "Theirs."
