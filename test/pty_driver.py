"""Runs the built program, $PROGRAM, on a pseudo-terminal."""
import codecs
import fcntl
import os
import pty
import re
import select
import struct
import subprocess
import termios

# A control sequence, or one character.
TOKEN = re.compile(r"\x1b\[([0-?]*)[ -/]*([@-~])|([^\x1b])")


class Screen:
    """Enough of a terminal to read text from. The program sends only the cells that change."""

    def __init__(self):
        self.rows = [[" "] * 80 for _ in range(24)]
        self.row = self.column = 0
        self.pending = ""
        self.decoder = codecs.getincrementaldecoder("utf-8")()

    def play(self, output):
        text, at = self.pending + self.decoder.decode(output), 0
        while token := TOKEN.match(text, at):
            at = token.end()
            arguments, command, char = token.groups()
            if command == "H":
                self.row, self.column = (int(n) - 1 for n in (arguments or "1;1").split(";"))
            elif command == "K":
                self.rows[self.row][self.column:] = " " * (80 - self.column)
            elif char and char >= " " and self.column < 80:
                self.rows[self.row][self.column] = char
                self.column += 1
        self.pending = text[at:]

    def shows(self, text):
        return any(text in "".join(row) for row in self.rows)


class Worksheet:
    def __init__(self, folder):
        self.keyboard, terminal = pty.openpty()
        fcntl.ioctl(terminal, termios.TIOCSWINSZ, struct.pack("4H", 24, 80, 0, 0))
        self.program = subprocess.Popen(
            [os.environ["PROGRAM"], folder], stdin=terminal, stdout=terminal
        )
        os.close(terminal)
        self.screen = Screen()

    def read(self):
        assert select.select([self.keyboard], [], [], 30)[0], "the program has gone quiet"
        return os.read(self.keyboard, 65536)

    def type(self, keys, until):
        """Types the keys, and waits for some text to be drawn."""
        os.write(self.keyboard, keys.encode())
        while not self.screen.shows(until):
            self.screen.play(self.read())

    def close_terminal(self):
        os.close(self.keyboard)
        self.program.wait(timeout=30)

    def quit(self):
        os.write(self.keyboard, b"q")
        try:
            while self.read():
                pass
        except OSError:
            pass  # On Linux, this is how a read says that the program has closed the terminal.
        assert self.program.wait() == 0
