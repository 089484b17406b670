"""Runs the built program, $PROGRAM, on a pseudo-terminal."""
import fcntl
import os
import pty
import select
import struct
import subprocess
import termios


class Worksheet:
    def __init__(self, folder):
        self.keyboard, terminal = pty.openpty()
        fcntl.ioctl(terminal, termios.TIOCSWINSZ, struct.pack("4H", 24, 80, 0, 0))
        self.program = subprocess.Popen(
            [os.environ["PROGRAM"], folder], stdin=terminal, stdout=terminal
        )
        os.close(terminal)

    def read(self):
        assert select.select([self.keyboard], [], [], 30)[0], "the program has gone quiet"
        return os.read(self.keyboard, 65536)

    def type(self, keys, until):
        """Types the keys, and waits for some text to be drawn."""
        os.write(self.keyboard, keys.encode())
        drawn = b""
        while until.encode() not in drawn:
            drawn += self.read()

    def quit(self):
        os.write(self.keyboard, b"q")
        try:
            while self.read():
                pass
        except OSError:
            pass  # On Linux, this is how a read says that the program has closed the terminal.
        assert self.program.wait() == 0
