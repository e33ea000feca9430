#!/usr/bin/env python3
"""Has crowds of prompt callers download at once. slow/crowds.py does so at the ticket's sizes."""
import collections
import selectors
import socket
import time
import unittest

from wire import contents_of, file_at, serving


class Member:
    """A caller who asks for each of the files, and acknowledges every piece on arrival."""

    def __init__(self, server, files):
        self.socket = socket.create_connection(server.address)
        self.socket.setsockopt(socket.IPPROTO_TCP, socket.TCP_NODELAY, 1)
        self.socket.sendall("".join(f"GET {file['name']}\n" for file in files).encode())
        self.unread = b""
        self.missing = {file["name"].encode(): (1 << file["size"] // 4) - 1 for file in files}

    def receive(self, pieces, endings):
        """`pieces` has each piece's file, bit, bytes and acknowledgment, by its line."""
        arrived = self.socket.recv(1 << 20)
        assert arrived, "the server closed the connection"
        data, at, acks = self.unread + arrived, 0, []
        while end := data.find(b"\n", at) + 1:
            if piece := pieces.get(data[at:end]):
                if len(data) < end + 4:
                    break
                name, bit, contents, ack = piece
                assert self.missing[name] & bit and data[end : end + 4] == contents
                self.missing[name] ^= bit
                acks.append(ack)
                end += 4
            elif (words := data[at:end].split())[0] not in (b"ACCEPTED", b"WAIT"):
                endings[words[0].decode()] += 1
                assert words[0] != b"DONE" or not self.missing.pop(words[1])
            at = end
        self.unread = data[at:]
        self.socket.sendall(b"".join(acks))


def download(flags, files, count, limit):
    with serving(flags, files) as server:
        elapsed = download_from(server, files, count, limit)
    print(f"{count} callers with '{flags}' took {elapsed:.1f} s", flush=True)
    return elapsed


def download_from(server, files, count, limit):
    """Returns how long the crowd took. Fails unless each request is done within the limit."""
    pieces = {
        f"PIECE {name} {n} 4\n".encode(): (
            name.encode(), 1 << n, contents_of(name, n, 4), f"ACK {name} {n}\n".encode()
        )
        for name, size in ((file["name"], file["size"]) for file in files)
        for n in range(size // 4)
    }
    endings = collections.Counter()
    with selectors.DefaultSelector() as selector:
        start = time.monotonic()
        crowd = [Member(server, files) for _ in range(count)]
        for member in crowd:
            selector.register(member.socket, selectors.EVENT_READ, member)
        try:
            while endings.total() < count * len(files) and time.monotonic() - start < limit:
                for key, _ in selector.select(1):
                    key.data.receive(pieces, endings)
                    if not key.data.missing:
                        selector.unregister(key.fileobj)
        finally:
            for member in crowd:
                member.socket.close()
    assert endings == {"DONE": count * len(files)}, endings
    return time.monotonic() - start


def compare_staging(flags, pieces, count, slack):
    files = [file_at(f"f{tape}", tape, 0, pieces) for tape in range(16)]
    usual = download(f"--drives 16 --staging 8 {flags}", files, count, 300)
    download(f"--drives 16 --staging 256 {flags}", files, count, 2 * usual + slack)


def striped(pieces, tapes, width):
    """Returns a file whose stretches of that width go to each tape in turn."""
    stretches = [
        {"tape": n % tapes, "start": n // tapes * width, "pieces": width}
        for n in range(pieces // width)
    ]
    return {"name": "a", "size": pieces * 4, "first_copy": stretches}


def compare_layouts(flags, file, count, slack):
    pieces = file["size"] // 4
    usual = download(flags, [striped(pieces, 2, pieces // 2)], count, 300)
    download(flags, [file], count, 2 * usual + slack)


# The slack is for other scripts that start or stop between the two runs.
class Crowds(unittest.TestCase):
    def test_a_large_staging_area_is_about_as_fast(self):
        # With no time to read, the drives fill every slot.
        compare_staging("--mount-time 1s --read-time 0s --ack-timeout 10s", 300, 150, slack=5)

    def test_a_striped_file_is_about_as_fast(self):
        compare_layouts("--mount-time 1s --read-time 2ms", striped(2000, 2, 1), 200, slack=5)


if __name__ == "__main__":
    unittest.main()
