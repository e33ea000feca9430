"""What the scripts that run the built server have in common."""
import contextlib
import json
import os
import socket
import subprocess
import tempfile
import time


def file_at(name, tape, start, pieces, piece_size=4):
    extent = {"tape": tape, "start": start, "pieces": pieces}
    return {"name": name, "size": pieces * piece_size, "first_copy": [extent]}


def catalog_of(files, piece_size=4, bad=()):
    """`bad` has the tape and position of each bad spot."""
    catalog = {"piece_size": piece_size, "files": files}
    if bad:
        catalog["bad_spots"] = [{"tape": tape, "position": position} for tape, position in bad]
    return catalog


@contextlib.contextmanager
def serving(flags, catalog):
    """Yields the server's process, with its address in `address`."""
    with tempfile.NamedTemporaryFile("w", suffix=".json") as file:
        json.dump(catalog, file)
        file.flush()
        command = [os.environ["PROGRAM"], "--listen", "127.0.0.1:0", "--catalog", file.name]
        with subprocess.Popen(command + flags.split(), stdout=subprocess.PIPE) as server:
            try:
                line = server.stdout.readline()
                assert line.startswith(b"listening"), line
                server.address = ("127.0.0.1", int(line.split(b":")[-1]))
                yield server
            finally:
                server.kill()


def piece_contents(name, number, size):
    line = f"{name} {number}\n".encode()
    return (line * (size // len(line) + 1))[:size]


def file_contents(name, size, piece_size=4):
    numbers = range(size // piece_size + 1)
    return b"".join(piece_contents(name, number, piece_size) for number in numbers)[:size]


class Caller:
    """A connection that reads pieces at `speed` bytes a second, or as fast as they come."""

    def __init__(self, server, speed=None):
        self.socket = socket.create_connection(server.address, timeout=60)
        self.socket.setsockopt(socket.IPPROTO_TCP, socket.TCP_NODELAY, 1)
        self.input = self.socket.makefile("rb")
        self.speed = speed
        self.due = 0

    def __enter__(self):
        return self

    def __exit__(self, *_):
        self.input.close()
        self.socket.close()

    def send(self, text):
        self.socket.sendall(text.encode())

    def hear(self):
        """Returns the words of the next message but an estimate, and checks a piece's bytes."""
        while (words := self.input.readline().decode().split())[0] == "WAIT":
            pass
        if words[0] == "PIECE":
            size = int(words[3])
            assert self.read(size) == piece_contents(words[1], words[2], size), words
        return words

    def read(self, size):
        if self.speed is None:
            return self.input.read(size)

        # A short delay of this process is made up for, and a wait for the server isn't.
        self.due = max(self.due, time.monotonic() - 0.05)
        parts = []
        for at in range(0, size, 65536):
            parts.append(self.input.read(min(size - at, 65536)))
            self.due += len(parts[-1]) / self.speed
            time.sleep(max(self.due - time.monotonic(), 0))
        return b"".join(parts)
