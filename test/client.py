#!/usr/bin/env python3
"""Tries examples/fetch.py against the built server, and against a stand-in that can misbehave."""
import contextlib
import json
import os
import socket
import subprocess
import sys
import tempfile
import unittest
from pathlib import Path
from subprocess import PIPE

EXAMPLES = Path(__file__).resolve().parent.parent / "examples"
EXAMPLE_CATALOG = json.loads((EXAMPLES / "catalog.json").read_text())
SMALL_CATALOG = {
    "piece_size": 4,
    "files": [
        {"name": "a", "size": 12, "first_copy": [{"tape": 1, "start": 0, "pieces": 3}]},
        {"name": "nil", "size": 0, "first_copy": []},
    ],
    "bad_spots": [{"tape": 1, "position": 1}],
}
TIMEOUT = 60


@contextlib.contextmanager
def running(command, **options):
    with subprocess.Popen(command, text=True, **{"stdout": PIPE, **options}) as process:
        try:
            yield process
        finally:
            process.kill()


@contextlib.contextmanager
def real_server(catalog):
    """Yields the server's address."""
    address = f"127.0.0.1:{os.environ['PORT']}"
    Path("catalog.json").write_text(json.dumps(catalog))
    flags = f"--listen {address} --catalog catalog.json --mount-time 10ms --read-time 0s"
    with running([os.environ["PROGRAM"], *flags.split()]) as server:
        assert server.stdout.readline().startswith("listening")
        yield address


class ClientTest(unittest.TestCase):
    def start_with(self, files):
        """Gives the client a new folder, which holds just those files."""
        folder = tempfile.TemporaryDirectory(dir=".")
        self.addCleanup(folder.cleanup)
        self.folder = Path(folder.name)
        for name, contents in files.items():
            (self.folder / name).write_bytes(contents)

    def expect_files(self, files):
        self.assertEqual({path.name: path.read_bytes() for path in self.folder.iterdir()}, files)

    def client(self, address, name, **options):
        command = [sys.executable, EXAMPLES / "fetch.py", address, name, "out"]
        return running(command, cwd=self.folder, stderr=PIPE, **options)

    @contextlib.contextmanager
    def stand_in(self, **options):
        """Yields a client that has asked for `a`, its connection, and what it says next."""
        with socket.create_server(("127.0.0.1", 0)) as listener:
            listener.settimeout(TIMEOUT)
            with self.client(f"127.0.0.1:{listener.getsockname()[1]}", "a", **options) as client:
                connection, _ = listener.accept()
                connection.settimeout(TIMEOUT)
                with connection, connection.makefile("rb") as commands:
                    self.assertEqual(commands.readline(), b"GET a\n")
                    yield client, connection, commands

    def expect_success(self, client):
        _, error = client.communicate(timeout=TIMEOUT)
        self.assertEqual((client.returncode, error), (0, ""))

    def expect_failure(self, client, names_part):
        """Returns what the client printed."""
        printed, error = client.communicate(timeout=TIMEOUT)
        self.assertEqual(client.returncode, 1, error)
        self.assertRegex(error, r"\A.+\n\Z")
        self.assertEqual("out.part" in error, names_part, error)
        return printed

    def test_a_refusal_touches_no_file(self):
        with real_server(EXAMPLE_CATALOG) as address:
            for before in [{"out": b"precious", "out.part": b"earlier"}, {}]:
                self.start_with(before)
                with self.client(address, "typo") as client:
                    printed = self.expect_failure(client, names_part=False)
                self.assertEqual(printed, "REFUSED typo no-such-file\n")
                self.expect_files(before)

    def test_a_download_replaces_the_file_and_an_older_part(self):
        self.start_with({"out": b"precious", "out.part": b"x" * 20_000})
        with real_server(EXAMPLE_CATALOG) as address:
            with self.client(address, "ice-cores.csv") as client:
                self.expect_success(client)
        pieces = [(b"ice-cores.csv %d\n" % number * 4096)[:4096] for number in range(3)]
        self.expect_files({"out": b"".join(pieces)[:10_000]})

    def test_an_empty_file_is_downloaded(self):
        self.start_with({"out": b"precious"})
        with real_server(SMALL_CATALOG) as address, self.client(address, "nil") as client:
            self.expect_success(client)
        self.expect_files({"out": b""})

    def test_a_lost_piece_leaves_the_others_in_the_part(self):
        self.start_with({"out": b"precious"})
        with real_server(SMALL_CATALOG) as address, self.client(address, "a") as client:
            printed = self.expect_failure(client, names_part=True)
        self.assertEqual(printed.splitlines()[-1], "INCOMPLETE a 1")
        self.expect_files({"out": b"precious", "out.part": b"a 0\n\0\0\0\0a 2\n"})

    def test_half_a_piece_is_neither_written_nor_acknowledged(self):
        self.start_with({"out": b"precious"})
        with self.stand_in() as (client, connection, commands):
            connection.sendall(b"ACCEPTED a 8 2 4\nPIECE a 0 4\na 0\n")
            self.assertEqual(commands.readline(), b"ACK a 0\n")
            connection.sendall(b"PIECE a 1 4\na ")
            connection.shutdown(socket.SHUT_WR)
            self.assertEqual(commands.read(), b"")
            self.expect_failure(client, names_part=True)
        self.expect_files({"out": b"precious", "out.part": b"a 0\n"})


unittest.main()
