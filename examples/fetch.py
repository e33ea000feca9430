"""Downloads one file: python3 fetch.py [--resume] [--batch N] HOST:PORT NAME OUTPUT

The pieces go into OUTPUT.part, which becomes OUTPUT only once it's whole. OUTPUT.part.pieces
records which have arrived, so that --resume can ask for just the others. With --batch, no request
is for more than N pieces.
"""
import collections
import contextlib
import hashlib
import os
import re
import socket
import stat
import sys
from typing import NamedTuple

USAGE = "usage: fetch.py [--resume] [--batch N] HOST:PORT NAME OUTPUT"

# The server's limits.
MAX_RANGES = 16
MAX_LINE_SIZE = 512
MAX_PIECE_COUNT = 1 << 56
NAME = re.compile("[!-~]{1,200}")

# A piece's line is searched for, since it may follow one that was left half written.
FILE_LINE = re.compile(rb"file ([!-~]+) (\d+) (\d+) (\d+) \w+\n")
PIECE_LINE = re.compile(rb"piece (\d+) \w+\n")


class Unfinished(Exception):
    """The download can't go on."""


class CannotResume(Unfinished):
    def __init__(self, reason="the server's file has another size or piece size"):
        super().__init__(f"{reason}, so run without --resume")


class File(NamedTuple):
    """What the server says of a file."""

    name: str
    size: int
    piece_count: int
    piece_size: int

    def size_of(self, number):
        return min(self.piece_size, self.size - number * self.piece_size)

    def fits_another_piece_size(self):
        """Whether another piece size would give the same number of pieces."""
        others = [other for other in [self.piece_size - 1, self.piece_size + 1] if other > 0]
        return any((self.size + other - 1) // other == self.piece_count for other in others)


def record_line(words, contents=b""):
    """The hash covers the words too, so a line that's torn or changed vouches for nothing."""
    text = " ".join(map(str, words)).encode()
    digest = hashlib.sha256(text + b"\n")
    digest.update(contents)
    return b"%s %s\n" % (text, digest.hexdigest().encode())


def recorded_file(line):
    """Returns None unless the line is a record's first, as it was written."""
    found = FILE_LINE.fullmatch(line)
    if not found:
        return None
    file = File(found[1].decode(), *map(int, found.groups()[1:]))
    return file if line == record_line(["file", *file]) else None


def remove(path):
    with contextlib.suppress(FileNotFoundError):
        os.remove(path)


def is_plain_file(path):
    """A link isn't, since writing to it would harm whatever it's linked to."""
    try:
        status = os.lstat(path)
    except FileNotFoundError:
        return False
    return stat.S_ISREG(status.st_mode) and status.st_nlink == 1


class Part(contextlib.ExitStack):
    """OUTPUT.part and its record, which has a line for the file and then one for each piece."""

    def __init__(self, output):
        super().__init__()
        self.output = output
        self.path = f"{output}.part"
        self.record_path = f"{output}.part.pieces"
        self.file = self.data = self.record = None
        self.pieces = set()

    def start_afresh(self, file):
        self.file = file
        # Emptying an older part would harm whatever it's linked to, or mix two clients' pieces.
        remove(self.record_path)
        remove(self.path)
        self.data = self.create(self.path, "wb")
        self.record = self.create(self.record_path, "ab")
        self.add_to_record(["file", *file])

    def create(self, path, mode):
        def exclusively(name, flags):
            return os.open(name, flags | os.O_EXCL, 0o666)

        created = self.enter_context(open(path, mode, opener=exclusively))
        # A resume has to open it again, even if OUTPUT is read-only.
        self.copy_permissions(path, plus=stat.S_IRUSR | stat.S_IWUSR)
        return created

    def copy_permissions(self, path, plus=0):
        with contextlib.suppress(FileNotFoundError):
            os.chmod(path, stat.S_IMODE(os.stat(self.output).st_mode) | plus)

    def reopen(self, name):
        """Takes up an earlier download, if there's one to use. It changes no file."""
        if not (is_plain_file(self.path) and is_plain_file(self.record_path)):
            return
        # This is opened first, so that another client's new part can't meet the old record.
        self.data = self.enter_context(open(self.path, "r+b"))
        with open(self.record_path, "rb") as lines:
            self.file = recorded_file(lines.readline())
            if self.file is None:
                self.close()
                return
            if self.file.name != name:
                raise CannotResume(f"it has pieces of {self.file.name}")
            for line in lines:
                self.check_piece(line)
        self.record = self.enter_context(open(self.record_path, "ab"))

    def check_piece(self, line):
        """Counts the line's piece if it still has the bytes that were recorded."""
        found = PIECE_LINE.search(line)
        if found and (number := int(found[1])) < self.file.piece_count:
            self.data.seek(number * self.file.piece_size)
            contents = self.data.read(self.file.size_of(number))
            if found[0] == record_line(["piece", number], contents):
                self.pieces.add(number)

    def gaps(self):
        """Yields the missing pieces as ranges, lowest first."""
        start = 0
        for end in [*sorted(self.pieces), self.file.piece_count]:
            if start < end:
                yield range(start, end)
            start = end + 1

    def add_to_record(self, words, contents=b""):
        self.record.write(record_line(words, contents))
        self.record.flush()

    def add_piece(self, number, contents):
        self.data.seek(number * self.file.piece_size)
        self.data.write(contents)
        self.data.flush()
        self.add_to_record(["piece", number], contents)
        self.pieces.add(number)

    def replace_output(self):
        if len(self.pieces) != self.file.piece_count:
            raise Unfinished(f"it has {len(self.pieces)} of {self.file.piece_count} pieces")
        # The hashes don't cover bytes that were added to the part between two runs.
        self.data.truncate(self.file.size)
        # Without the sync, a power cut could leave neither the old file nor the new one.
        os.fsync(self.data.fileno())
        if not os.path.samestat(os.fstat(self.data.fileno()), os.stat(self.path)):
            raise Unfinished("another download has started it afresh")
        if os.path.exists(self.output) and not os.path.isfile(self.output):
            raise Unfinished(f"{self.output} isn't an ordinary file")
        self.copy_permissions(self.path)
        self.close()
        os.replace(self.path, self.output)
        remove(self.record_path)


class Server:
    def __init__(self, connection):
        self.connection = connection
        self.replies = connection.makefile("rb")

    def send(self, command):
        self.connection.sendall(f"{command}\n".encode())

    def read_line(self):
        line = self.replies.readline()
        if not line.endswith(b"\n"):
            raise Unfinished("the connection closed")
        return line

    def read_reply(self):
        """Prints the server's next line, and returns its words."""
        line = self.read_line()
        words = line.decode().split()
        # This isn't buffered, so that a log on a full disk fails here and not as Python exits.
        os.write(sys.stdout.fileno(), line)
        return words

    def read_piece(self, number, size):
        contents = self.replies.read(size)
        if len(contents) != size:
            raise Unfinished(f"the connection closed during piece {number}")
        return contents

    def look_up(self, name):
        """Returns a file's size and number of pieces, or None if it isn't listed."""
        self.send("LIST")
        listed = None
        while True:
            match self.read_line().decode().split():
                case ["FILE", each, size, piece_count]:
                    if each == name:
                        listed = int(size), int(piece_count)
                case ["END"]:
                    return listed
                case words:
                    raise Unfinished(" ".join(words))


def accepted_file(reply):
    match reply:
        case ["ACCEPTED", name, size, piece_count, piece_size]:
            return File(name, int(size), int(piece_count), int(piece_size))
    raise Unfinished(" ".join(reply))


def expect_same_file(reply, file):
    if reply == ["REFUSED", file.name, "no-such-piece"] or accepted_file(reply) != file:
        raise CannotResume()


def check_without_fetching(server, file):
    """Fails if the server's file has another size or piece size."""
    listed = server.look_up(file.name)
    if listed not in [None, (file.size, file.piece_count)]:
        raise CannotResume()
    # Only ACCEPTED gives the piece size. That's a last resort, since a request may begin a mount.
    if listed is None or file.fits_another_piece_size():
        ranges = " 0" if file.piece_count > 0 else ""
        server.send(f"GET {file.name}{ranges}\nCANCEL {file.name}")
        expect_same_file(server.read_reply(), file)


def range_text(pieces):
    return f"{pieces[0]}" if len(pieces) == 1 else f"{pieces[0]}-{pieces[-1]}"


def first_request(server, name, batch):
    """Asks for the first pieces of a file whose size isn't known yet, and returns the reply."""
    if batch < MAX_PIECE_COUNT:
        server.send(f"GET {name} {range_text(range(batch))}")
        reply = server.read_reply()
        if reply != ["REFUSED", name, "no-such-piece"]:
            return reply
    # The whole file fits in one batch.
    server.send(f"GET {name}")
    return server.read_reply()


def next_request(name, gaps, batch):
    """Takes as many pieces off the front of the gaps as fit in a request, and returns its line."""
    ranges, room = [], batch
    while gaps and room > 0 and len(ranges) < MAX_RANGES:
        pieces, rest = gaps[0][:room], gaps[0][room:]
        ranges.append(range_text(pieces))
        longer = f"GET {name} {','.join(ranges)}"
        if len(longer) > MAX_LINE_SIZE:
            break
        line, room = longer, room - len(pieces)
        gaps.popleft()
        if rest:
            gaps.appendleft(rest)
    return line


def receive_pieces(server, part):
    """Returns when the request ends, with the number of pieces that were lost."""
    while True:
        match server.read_reply():
            case ["PIECE", name, number, size]:
                number, size = int(number), int(size)
                if not 0 <= number < part.file.piece_count or size != part.file.size_of(number):
                    raise Unfinished(f"the file has no piece {number} of {size} bytes")
                part.add_piece(number, server.read_piece(number, size))
                server.send(f"ACK {name} {number}")
            case ["WAIT" | "LOST", *_]:
                pass
            case ["DONE", _]:
                return 0
            case ["INCOMPLETE", _, lost_count]:
                return int(lost_count)
            case words:
                raise Unfinished(" ".join(words))


def download(server, part, name, batch):
    """No piece is asked for twice, even if it's lost."""
    gaps, lost_count = collections.deque(), 0
    if part.file is None:
        part.start_afresh(accepted_file(first_request(server, name, batch)))
        lost_count += receive_pieces(server, part)
        if batch < part.file.piece_count:
            gaps.append(range(batch, part.file.piece_count))
    else:
        gaps.extend(part.gaps())
        if not gaps:
            check_without_fetching(server, part.file)

    while gaps:
        server.send(next_request(name, gaps, batch))
        expect_same_file(server.read_reply(), part.file)
        lost_count += receive_pieces(server, part)
    if lost_count > 0:
        raise Unfinished(f"INCOMPLETE {name} {lost_count}")


class Arguments(NamedTuple):
    resume: bool
    batch: int
    address: tuple[str, int]
    name: str
    output: str


def parse_arguments(words):
    resume, batch = False, MAX_PIECE_COUNT
    while True:
        match words:
            case ["--resume", *words]:
                resume = True
            case ["--batch", number, *words] if re.fullmatch("0*[1-9][0-9]*", number):
                # Twenty digits are more than any file has pieces, and int refuses thousands.
                batch = int(number.lstrip("0")[:20])
            case [address, name, output] if NAME.fullmatch(name) and output:
                found = re.fullmatch("(.*):([0-9]{1,5})", address)
                if not found or int(found[2]) > 65535:
                    sys.exit(USAGE)
                return Arguments(resume, batch, (found[1], int(found[2])), name, output)
            case _:
                sys.exit(USAGE)


def main(arguments):
    part = Part(arguments.output)
    try:
        with part:
            # Checking a large part can take longer than the server lets a connection be silent.
            if arguments.resume:
                part.reopen(arguments.name)
            with socket.create_connection(arguments.address) as connection:
                download(Server(connection), part, arguments.name, arguments.batch)
            part.replace_output()
    except (Unfinished, OSError, ValueError, KeyboardInterrupt) as error:
        reason = "interrupted" if isinstance(error, KeyboardInterrupt) else error
        if part.file is None:
            sys.exit(f"nothing was downloaded: {reason}")
        sys.exit(f"the download into {part.path} is unfinished: {reason}")


main(parse_arguments(sys.argv[1:]))
