#!/usr/bin/env python3
"""Removes, remakes and moves the working folder of the built program, $PROGRAM, while it runs.

Only the built program is held to the limits in package.stet, which have to allow the new folder.
"""
import contextlib
import os
import pathlib
import shutil
import signal
import tempfile

from driver import CTRL_E, CTRL_END, CTRL_S, ESC, F1, Editor

OPENED = "# One\n\nCreate `a.py`:\n\n```\nx = 1\n```\n"
TYPED = OPENED + "Mine."


def make(docs, text=OPENED):
    docs.mkdir(parents=True)
    (docs / "t.md").write_text(text)


def remake(docs, text=OPENED):
    shutil.rmtree(docs)
    make(docs, text)


@contextlib.contextmanager
def editing():
    """Opens a tutorial from a new folder, `docs`, and types at its end."""
    docs = pathlib.Path(tempfile.mkdtemp(dir=".")).absolute() / "docs"
    make(docs)
    with Editor(["t.md"], docs) as editor:
        editor.press(b"", b"none broken")
        editor.press(CTRL_END + b"Mine.", b"(unsaved)")
        yield editor, docs


def hang_up(editor):
    editor.press(F1, b"Help")  # All that was typed has been read by now.
    editor.program.send_signal(signal.SIGHUP)
    editor.program.wait(30)


with editing() as (editor, docs):
    remake(docs)
    editor.press(CTRL_S, b"Saved")
    assert (docs / "t.md").read_text() == TYPED
    editor.press(CTRL_E, b"Exported")
    assert (docs / "checkpoints/01-one/a.py").read_text() == "x = 1\n"

with editing() as (editor, docs):
    remake(docs, "Theirs.")
    editor.press(CTRL_S, b"Another")
    editor.press(ESC, b"Mine.")
    assert (docs / "t.md").read_text() == "Theirs."

with editing() as (editor, docs):
    remake(docs)
    hang_up(editor)
    assert (docs / "addsup-recovered/1-t.md").read_text() == TYPED

with editing() as (editor, docs):
    docs.rename(docs.parent / "guide")
    editor.press(CTRL_S, b"Saved")
    assert (docs.parent / "guide/t.md").read_text() == TYPED and not docs.exists()

# An export that moves with the folder is still this tutorial's, whatever takes the folder's place.
with editing() as (editor, docs):
    editor.press(CTRL_E, b"Exported")
    docs.rename(docs.parent / "guide")
    make(docs, "Theirs.")
    editor.press(b"\r\r# Two", b"(unsaved)")
    editor.press(CTRL_E, b"Exported")
    assert (docs.parent / "guide/checkpoints/02-two/a.py").read_text() == "x = 1\n"
    assert os.listdir(docs) == ["t.md"] and (docs / "t.md").read_text() == "Theirs."
