"""What the scripts that run examples/fetch.py have in common."""
import contextlib
import socket
import subprocess
import sys
import tempfile
import unittest
from pathlib import Path
from subprocess import PIPE
from unittest.mock import ANY

EXAMPLES = Path(__file__).resolve().parent.parent / "examples"
TIMEOUT = 60
QUICK = "--mount-time 10ms --read-time 0s"

# Each message of a download, with what out.part then holds and what the client answers.
DOWNLOAD = [
    (b"ACCEPTED a 10 3 4\n", b"", b""),
    (b"WAIT a 1\n", b"", b""),
    (b"PIECE a 1 4\nefgh", b"\0\0\0\0efgh", b"ACK a 1\n"),
    (b"PIECE a 2 2\nij", b"\0\0\0\0efghij", b"ACK a 2\n"),
    (b"PIECE a 0 4\nabcd", b"abcdefghij", b"ACK a 0\n"),
]
ALL_BUT_DONE = b"".join(message for message, _, _ in DOWNLOAD)
DONE = b"DONE a\n"

# Runs the script that's named second, and kills it just before its nth call that changes a file or
# sends a command.
KILLER = """
import os, runpy, signal, sys
left = int(sys.argv[1])
calls = {"open", "chmod", "write", "flush", "truncate", "remove", "replace", "sendall"}
def count(frame, event, function):
    global left
    if event == "c_call" and frame.f_code.co_filename == sys.argv[0] and function.__name__ in calls:
        left -= 1
        if left == 0:
            os.kill(os.getpid(), signal.SIGKILL)
del sys.argv[:2]
sys.setprofile(count)
runpy.run_path(sys.argv[0], run_name="__main__")
"""


@contextlib.contextmanager
def running(command, **options):
    with subprocess.Popen(command, text=True, **{"stdout": PIPE, **options}) as process:
        try:
            yield process
        finally:
            process.kill()


def unfinished(part, before={"out": b"precious"}):
    """The files that a download leaves if it fails."""
    return before | {"out.part": part, "out.part.pieces": ANY}


class ClientTest(unittest.TestCase):
    def start_with(self, files):
        """Gives the client a new folder, which holds just those files."""
        folder = tempfile.TemporaryDirectory(dir=".")
        self.addCleanup(folder.cleanup)
        self.folder = Path(folder.name)
        for name, contents in files.items():
            (self.folder / name).write_bytes(contents)

    def files(self):
        return {path.name: path.read_bytes() for path in self.folder.iterdir()}

    def expect_files(self, files):
        self.assertEqual(self.files(), files)

    def client(self, address, name, flags="", killed_at=None, **options):
        killer = ["-c", KILLER, str(killed_at)] if killed_at else []
        host, port = address
        arguments = [*flags.split(), f"{host}:{port}", name, "out"]
        command = [sys.executable, *killer, EXAMPLES / "fetch.py", *arguments]
        return running(command, cwd=self.folder, stderr=PIPE, **options)

    @contextlib.contextmanager
    def stand_in(self, name="a", request=b"GET a\n", **options):
        """Yields a client that has made that request, its connection, and what it says next."""
        with socket.create_server(("127.0.0.1", 0)) as listener:
            listener.settimeout(TIMEOUT)
            with self.client(listener.getsockname(), name, **options) as client:
                connection, _ = listener.accept()
                connection.settimeout(TIMEOUT)
                with connection, connection.makefile("rb") as commands:
                    self.assertEqual(commands.readline(), request)
                    yield client, connection, commands

    def expect_success(self, client):
        """Returns what the client printed."""
        printed, error = client.communicate(timeout=TIMEOUT)
        self.assertEqual((client.returncode, error), (0, ""))
        return printed

    def expect_failure(self, client, names_part, saying=""):
        """Returns what the client printed."""
        printed, error = client.communicate(timeout=TIMEOUT)
        self.assertEqual(client.returncode, 1, error)
        self.assertRegex(error, r"\A.+\n\Z")
        self.assertEqual("out.part" in error, names_part, error)
        self.assertIn(saying, error)
        return printed
