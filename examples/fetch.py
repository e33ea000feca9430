"""Downloads one file: python3 fetch.py HOST:PORT NAME OUTPUT

The pieces go into OUTPUT.part, which becomes OUTPUT only once it's whole. OUTPUT.part.pieces
records which have arrived.
"""
import contextlib
import hashlib
import os
import shutil
import socket
import sys
from typing import NamedTuple


class Unfinished(Exception):
    """The download can't go on."""


class File(NamedTuple):
    """What the server says of a file."""

    name: str
    size: int
    piece_count: int
    piece_size: int

    def size_of(self, number):
        return min(self.piece_size, self.size - number * self.piece_size)


def record_line(words, contents=b""):
    """The hash covers the words too, so a line that's torn or changed vouches for nothing."""
    text = " ".join(map(str, words)).encode()
    digest = hashlib.sha256(text + b"\n")
    digest.update(contents)
    return b"%s %s\n" % (text, digest.hexdigest().encode())


def remove(path):
    with contextlib.suppress(FileNotFoundError):
        os.remove(path)


class Part(contextlib.ExitStack):
    """OUTPUT.part and its record, which has a line for the file and then one for each piece."""

    def __init__(self, output):
        super().__init__()
        self.output = output
        self.path = f"{output}.part"
        self.record_path = f"{output}.part.pieces"
        self.file = self.data = self.record = None
        self.pieces = set()

    def start_afresh(self, file):
        self.file = file
        # Emptying an older part would harm whatever it's linked to, or mix two clients' pieces.
        remove(self.record_path)
        remove(self.path)
        self.data = self.create(self.path)
        self.record = self.create(self.record_path)
        self.add_to_record(["file", *file])

    def create(self, path):
        created = self.enter_context(open(path, "xb"))
        with contextlib.suppress(FileNotFoundError):
            shutil.copymode(self.output, path)
        return created

    def add_to_record(self, words, contents=b""):
        self.record.write(record_line(words, contents))
        self.record.flush()

    def add_piece(self, number, contents):
        self.data.seek(number * self.file.piece_size)
        self.data.write(contents)
        self.data.flush()
        self.add_to_record(["piece", number], contents)
        self.pieces.add(number)

    def replace_output(self):
        if len(self.pieces) != self.file.piece_count:
            raise Unfinished(f"it has {len(self.pieces)} of {self.file.piece_count} pieces")
        # Without the sync, a power cut could leave neither the old file nor the new one.
        os.fsync(self.data.fileno())
        if not os.path.samestat(os.fstat(self.data.fileno()), os.stat(self.path)):
            raise Unfinished("another download has started it afresh")
        if os.path.exists(self.output) and not os.path.isfile(self.output):
            raise Unfinished(f"{self.output} isn't an ordinary file")
        self.close()
        os.replace(self.path, self.output)
        remove(self.record_path)


class Server:
    def __init__(self, connection):
        self.connection = connection
        self.replies = connection.makefile("rb")

    def send(self, command):
        self.connection.sendall(f"{command}\n".encode())

    def read_reply(self):
        """Prints the server's next line, and returns its words."""
        line = self.replies.readline()
        if not line.endswith(b"\n"):
            raise Unfinished("the connection closed")
        words = line.decode().split()
        # This isn't buffered, so that a log on a full disk fails here and not as Python exits.
        os.write(sys.stdout.fileno(), line)
        return words

    def read_piece(self, number, size):
        contents = self.replies.read(size)
        if len(contents) != size:
            raise Unfinished(f"the connection closed during piece {number}")
        return contents


def accepted_file(reply):
    match reply:
        case ["ACCEPTED", name, size, piece_count, piece_size]:
            return File(name, int(size), int(piece_count), int(piece_size))
    raise Unfinished(" ".join(reply))


def receive_pieces(server, part):
    """Returns at DONE."""
    while True:
        match server.read_reply():
            case ["PIECE", name, number, size]:
                number, size = int(number), int(size)
                if not 0 <= number < part.file.piece_count or size != part.file.size_of(number):
                    raise Unfinished(f"the file has no piece {number} of {size} bytes")
                part.add_piece(number, server.read_piece(number, size))
                server.send(f"ACK {name} {number}")
            case ["WAIT" | "LOST", *_]:
                pass
            case ["DONE", _]:
                return
            case words:
                raise Unfinished(" ".join(words))


def download(server, part, name):
    server.send(f"GET {name}")
    part.start_afresh(accepted_file(server.read_reply()))
    receive_pieces(server, part)


def main(address, name, output):
    part = Part(output)
    try:
        with part:
            host, port = address.rsplit(":", 1)
            with socket.create_connection((host, int(port))) as connection:
                download(Server(connection), part, name)
            part.replace_output()
    except (Unfinished, OSError, ValueError, KeyboardInterrupt) as error:
        reason = "interrupted" if isinstance(error, KeyboardInterrupt) else error
        if part.file is None:
            sys.exit(f"nothing was downloaded: {reason}")
        sys.exit(f"the download into {part.path} is unfinished: {reason}")


main(*sys.argv[1:])
