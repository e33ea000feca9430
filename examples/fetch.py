"""Downloads one file: python3 fetch.py HOST:PORT NAME OUTPUT

The pieces go into OUTPUT.part, which becomes OUTPUT only once it's whole.
"""
import contextlib
import os
import shutil
import socket
import sys


class Unfinished(Exception):
    """The download can't go on."""


def read_reply(replies):
    """Prints the server's next line, and returns its words."""
    line = replies.readline()
    if not line.endswith(b"\n"):
        raise Unfinished("the connection closed")
    words = line.decode().split()
    # This isn't buffered, so that a log on a full disk fails here and not as Python exits.
    os.write(sys.stdout.fileno(), line)
    return words


def create_part(path, output):
    # Emptying an older part would harm whatever it's linked to, or mix two clients' pieces.
    with contextlib.suppress(FileNotFoundError):
        os.remove(path)
    part = open(path, "xb")
    with contextlib.suppress(FileNotFoundError):
        shutil.copymode(output, path)
    return part


def receive_pieces(server, replies, part, piece_size):
    """Returns at DONE, with the number of bytes that were written."""
    written = 0
    while True:
        match read_reply(replies):
            case ["PIECE", name, number, size]:
                part.seek(int(number) * piece_size)
                contents = replies.read(int(size))
                if len(contents) != int(size):
                    raise Unfinished(f"the connection closed during piece {number}")
                written += part.write(contents)
                part.flush()
                server.sendall(f"ACK {name} {number}\n".encode())
            case ["WAIT" | "LOST", *_]:
                pass
            case ["DONE", _]:
                return written
            case words:
                raise Unfinished(" ".join(words))


def replace_output(output, part):
    # Without the sync, a power cut could leave neither the old file nor the new one.
    os.fsync(part.fileno())
    if not os.path.samestat(os.fstat(part.fileno()), os.stat(part.name)):
        raise Unfinished("another download has started it afresh")
    if os.path.exists(output) and not os.path.isfile(output):
        raise Unfinished(f"{output} isn't an ordinary file")
    part.close()
    os.replace(part.name, output)


def main(address, name, output):
    part_path = f"{output}.part"
    failure = "nothing was downloaded"
    try:
        host, port = address.rsplit(":", 1)
        with socket.create_connection((host, int(port))) as server:
            server.sendall(f"GET {name}\n".encode())
            replies = server.makefile("rb")
            match read_reply(replies):
                case ["ACCEPTED", _, size, _, piece_size]:
                    failure = f"the download into {part_path} is unfinished"
                case words:
                    raise Unfinished(" ".join(words))

            with create_part(part_path, output) as part:
                written = receive_pieces(server, replies, part, int(piece_size))
                if written != int(size):
                    raise Unfinished(f"DONE came after {written} of {size} bytes")
                replace_output(output, part)
    except (Unfinished, OSError, ValueError) as error:
        sys.exit(f"{failure}: {error}")
    except KeyboardInterrupt:
        sys.exit(f"{failure}: interrupted")


main(*sys.argv[1:])
