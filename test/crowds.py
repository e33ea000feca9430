#!/usr/bin/env python3
"""Has crowds of prompt callers download at once. slow/crowds.py does so with up to 990."""
import collections
import selectors
import socket
import time
import unittest

from wire import catalog_of, file_at, piece_contents, serving

PIECE_SIZE = 4


def piece_count(file):
    return file["size"] // PIECE_SIZE


class Member:
    """A caller who asks for each of the files, and acknowledges every piece on arrival."""

    def __init__(self, server, files):
        self.socket = socket.create_connection(server.address)
        self.socket.setsockopt(socket.IPPROTO_TCP, socket.TCP_NODELAY, 1)
        self.socket.sendall("".join(f"GET {file['name']}\n" for file in files).encode())
        self.unread = b""
        # For each file that isn't done, a byte for each piece, which is 1 once it has come. A set
        # of numbers would take too much memory in a large crowd.
        self.received = {file["name"].encode(): bytearray(piece_count(file)) for file in files}

    def receive(self, pieces, endings):
        """`pieces` has each piece's file, number, bytes and acknowledgment, by its line."""
        arrived = self.socket.recv(1 << 20)
        assert arrived, "the server closed the connection"
        data, at, acks = self.unread + arrived, 0, []
        while end := data.find(b"\n", at) + 1:
            if piece := pieces.get(data[at:end]):
                if len(data) < end + PIECE_SIZE:
                    break
                name, number, contents, ack = piece
                assert not self.received[name][number] and data[end : end + PIECE_SIZE] == contents
                self.received[name][number] = 1
                acks.append(ack)
                end += PIECE_SIZE
            elif (words := data[at:end].split())[0] not in (b"ACCEPTED", b"WAIT"):
                endings[words[0].decode()] += 1
                assert words[0] != b"DONE" or all(self.received.pop(words[1]))
            at = end
        self.unread = data[at:]
        self.socket.sendall(b"".join(acks))


def time_crowd(flags, files, count, limit):
    """Plays the crowd against a new server, and prints and returns how long it took."""
    with serving(flags, catalog_of(files, PIECE_SIZE)) as server:
        elapsed = play_crowd(server, files, count, limit)
    print(f"{count} callers with '{flags}' took {elapsed:.1f} s", flush=True)
    return elapsed


def play_crowd(server, files, count, limit):
    """Returns how long the crowd took. Fails unless each request is done within the limit."""
    pieces = {}
    for file in files:
        name = file["name"]
        for n in range(piece_count(file)):
            line, ack = f"PIECE {name} {n} {PIECE_SIZE}\n".encode(), f"ACK {name} {n}\n".encode()
            pieces[line] = (name.encode(), n, piece_contents(name, n, PIECE_SIZE), ack)
    endings = collections.Counter()
    with selectors.DefaultSelector() as selector:
        start = time.monotonic()
        crowd = [Member(server, files) for _ in range(count)]
        for member in crowd:
            selector.register(member.socket, selectors.EVENT_READ, member)
        try:
            while endings.total() < count * len(files) and time.monotonic() - start < limit:
                for key, _ in selector.select(1):
                    key.data.receive(pieces, endings)
                    if not key.data.received:
                        selector.unregister(key.fileobj)
        finally:
            for member in crowd:
                member.socket.close()
    assert endings == {"DONE": count * len(files)}, endings
    return time.monotonic() - start


def compare_staging(flags, pieces, count, slack):
    files = [file_at(f"f{tape}", tape, 0, pieces, PIECE_SIZE) for tape in range(16)]
    usual = time_crowd(f"--drives 16 --staging 8 {flags}", files, count, 300)
    time_crowd(f"--drives 16 --staging 256 {flags}", files, count, 2 * usual + slack)


def striped(pieces, tapes, width):
    """Returns a file whose stretches of that width go to each tape in turn."""
    stretches = [
        {"tape": n % tapes, "start": n // tapes * width, "pieces": width}
        for n in range(pieces // width)
    ]
    return {"name": "a", "size": pieces * PIECE_SIZE, "first_copy": stretches}


def compare_layouts(flags, file, count, slack):
    pieces = piece_count(file)
    usual = time_crowd(flags, [striped(pieces, 2, pieces // 2)], count, 300)
    time_crowd(flags, [file], count, 2 * usual + slack)


# The slack is for other scripts that start or stop between the two runs.
class Crowds(unittest.TestCase):
    def test_a_large_staging_area_is_about_as_fast(self):
        # With no time to read, the drives fill every slot.
        compare_staging("--mount-time 1s --read-time 0s --ack-timeout 10s", 300, 150, slack=5)

    def test_a_striped_file_is_about_as_fast(self):
        compare_layouts("--mount-time 1s --read-time 2ms", striped(2000, 2, 1), 200, slack=5)


if __name__ == "__main__":
    unittest.main()
