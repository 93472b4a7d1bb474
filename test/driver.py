"""Runs the built program, $PROGRAM, on a pseudo-terminal, for the scripts beside this file."""
import fcntl
import os
import pty
import select
import struct
import subprocess
import termios

CTRL_E, CTRL_F, CTRL_O, CTRL_Q, CTRL_S, CTRL_Z = b"\x05", b"\x06", b"\x0f", b"\x11", b"\x13", b"\x1a"
CTRL_END, CTRL_HOME, ESC, F1, UP = b"\x1b[1;5F", b"\x1b[1;5H", b"\x1b", b"\x1bOP", b"\x1b[A"

PATIENCE = 60  # seconds


class Editor:
    """The program, which is started in a folder, and is killed at the end of a `with`."""

    def __init__(self, arguments, folder=".", columns=80, rows=24):
        self.keyboard, terminal = pty.openpty()
        fcntl.ioctl(terminal, termios.TIOCSWINSZ, struct.pack("4H", rows, columns, 0, 0))
        command = [os.environ["PROGRAM"], *arguments]
        self.program = subprocess.Popen(command, cwd=folder, stdin=terminal, stdout=terminal)
        os.close(terminal)

    def __enter__(self):
        return self

    def __exit__(self, *_):
        self.program.kill()
        self.program.wait()
        os.close(self.keyboard)

    def press(self, keys, shown):
        """Types the keys, and waits until the program draws some text."""
        screen = b""
        os.write(self.keyboard, keys)
        while shown not in screen:
            is_ready = select.select([self.keyboard], [], [], PATIENCE)[0]
            assert is_ready, f"{self.program.args} didn't show {shown}: {screen[-2000:]}"
            screen += os.read(self.keyboard, 65536)

    def quit(self):
        """Presses Ctrl-Q, and returns the exit code."""
        os.write(self.keyboard, CTRL_Q)
        try:
            while os.read(self.keyboard, 65536):
                pass
        except OSError:
            pass  # On Linux, this is how a read says that the program has closed the terminal.
        return self.program.wait()
