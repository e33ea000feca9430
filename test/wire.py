"""What the scripts that time the built server have in common."""
import contextlib
import json
import os
import socket
import subprocess
import tempfile
import time


def file_at(name, tape, start, pieces, piece_size=4):
    extent = {"tape": tape, "start": start, "pieces": pieces}
    return {"name": name, "size": pieces * piece_size, "first_copy": [extent]}


@contextlib.contextmanager
def serving(flags, files, piece_size=4):
    """Yields the server's process, with its address in `address`."""
    with tempfile.NamedTemporaryFile("w", suffix=".json") as catalog:
        json.dump({"piece_size": piece_size, "files": files}, catalog)
        catalog.flush()
        command = [os.environ["PROGRAM"], "--listen", "127.0.0.1:0", "--catalog", catalog.name]
        with subprocess.Popen(command + flags.split(), stdout=subprocess.PIPE) as server:
            try:
                server.address = ("127.0.0.1", int(server.stdout.readline().split(b":")[-1]))
                yield server
            finally:
                server.kill()


def contents_of(name, number, size):
    line = f"{name} {number}\n".encode()
    return (line * (size // len(line) + 1))[:size]


class Caller:
    """A connection that reads pieces at `speed` bytes a second, or as fast as they come."""

    def __init__(self, server, speed=None):
        self.socket = socket.create_connection(server.address, timeout=60)
        self.socket.setsockopt(socket.IPPROTO_TCP, socket.TCP_NODELAY, 1)
        self.input = self.socket.makefile("rb")
        self.speed = speed
        self.due = 0

    def __enter__(self):
        return self

    def __exit__(self, *_):
        self.input.close()
        self.socket.close()

    def send(self, text):
        self.socket.sendall(text.encode())

    def hear(self):
        """Returns the words of the next message but an estimate, and checks a piece's bytes."""
        while (words := self.input.readline().decode().split())[0] == "WAIT":
            pass
        if words[0] == "PIECE":
            size = int(words[3])
            assert self.read(size) == contents_of(words[1], words[2], size), words
        return words

    def read(self, size):
        if self.speed is None:
            return self.input.read(size)

        # A short delay of this process is made up for, and a wait for the server isn't.
        self.due = max(self.due, time.monotonic() - 0.05)
        parts = []
        for at in range(0, size, 65536):
            parts.append(self.input.read(min(size - at, 65536)))
            self.due += len(parts[-1]) / self.speed
            time.sleep(max(self.due - time.monotonic(), 0))
        return b"".join(parts)
