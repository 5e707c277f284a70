"""Runs the built program on a terminal of its own, for the scripts."""
import fcntl
import os
import pty
import re
import select
import struct
import termios


class Game:
    def __init__(self, seed, job=1):
        self.pid, self.fd = pty.fork()
        if self.pid == 0:
            fcntl.ioctl(0, termios.TIOCSWINSZ, struct.pack("HHHH", 24, 80, 0, 0))
            os.environ.update(TERM="xterm", LANG="C.UTF-8")
            os.execv(os.environ["PROGRAM"], ["clockwork", "--seed", str(seed), "--job", str(job)])
        self.cells = [[" "] * 80 for _ in range(24)]
        self.row = self.column = 0
        self.pending = b""

    def text(self):
        return "\n".join("".join(row) for row in self.cells)

    def read(self, seconds):
        if not select.select([self.fd], [], [], seconds)[0]:
            return False
        self.pending += os.read(self.fd, 65536)
        token = rb"\x1b\[([ -?]*)([@-~])|\x1b[78]|([\0-\x1a -~]|[\xc0-\xdf].|[\xe0-\xef]..)"
        while found := re.match(token, self.pending, re.S):
            self.pending = self.pending[found.end():]
            self.show(*found.groups())
        return True

    def show(self, parameters, command, char):
        if command == b"H":
            row, _, column = parameters.partition(b";")
            self.row, self.column = int(row or 1) - 1, int(column or 1) - 1
        elif command == b"G":
            self.column = int(parameters or 1) - 1
        elif command == b"K":
            self.cells[self.row][self.column:] = " " * (80 - self.column)
        elif char and char >= b" ":
            self.cells[self.row][self.column] = char.decode()
            self.column += 1

    def press(self, keys, pattern):
        """Types the keys, and waits for a frame that matches."""
        os.write(self.fd, keys.encode())
        while not re.search(pattern, self.text()):
            assert self.read(30), f"no {pattern} in\n{self.text()}"
        while self.pending:
            assert self.read(30)

    def quit(self):
        os.write(self.fd, b"qy")
        try:
            while self.read(30):
                pass
        except OSError:  # The terminal has closed.
            pass
        assert os.waitpid(self.pid, 0)[1] == 0
