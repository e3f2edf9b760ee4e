"""Runs the built program, $PROGRAM, on a pseudo-terminal."""
import fcntl
import os
import pty
import re
import select
import struct
import subprocess
import termios
import time

UP, DOWN, LEFT, END = "\x1b[A", "\x1b[B", "\x1b[D", "\x1b[F"
TAB, CTRL_L = "\t", "\x0c"

ESCAPE_CODE = re.compile(rb"\x1b\[[0-9;?]*[A-Za-z]")


class Meter:
    def __init__(self, story, folder):
        self.keyboard, self.terminal = pty.openpty()
        fcntl.ioctl(self.terminal, termios.TIOCSWINSZ, struct.pack("4H", 30, 100, 0, 0))
        self.mode = termios.tcgetattr(self.terminal)
        command = [os.environ["PROGRAM"], story, folder]
        self.process = subprocess.Popen(command, stdin=self.terminal, stdout=self.terminal)

    def __enter__(self):
        return self

    def __exit__(self, *_):
        self.process.kill()
        self.process.wait()

    def press(self, keys):
        os.write(self.keyboard, keys.encode())

    def read(self):
        output = b""
        while select.select([self.keyboard], [], [], 0.1)[0]:
            output += os.read(self.keyboard, 65536)
        return output

    def wait_for(self, *texts, without=None):
        """Waits until one screen has all the texts."""
        deadline, screen = time.monotonic() + 60, ""
        while time.monotonic() < deadline and self.process.poll() is None:
            self.read()
            self.press(CTRL_L)  # It has the whole screen sent again.
            screen = ESCAPE_CODE.sub(b"", self.read()).decode(errors="replace")
            if all(text in screen for text in texts) and not (without and without in screen):
                return
        raise AssertionError(f"it didn't show {texts}, but {screen}")

    def quit(self):
        self.press("q")
        self.read()
        assert self.process.wait(timeout=20) == 0
        assert termios.tcgetattr(self.terminal) == self.mode, "the terminal wasn't put back"
