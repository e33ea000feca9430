"""Downloads one file: python3 fetch.py HOST:PORT NAME OUTPUT"""
import socket
import sys

address, name, output = sys.argv[1:]
host, port = address.rsplit(":", 1)
with socket.create_connection((host, int(port))) as server, open(output, "wb") as out:
    server.sendall(f"GET {name}\n".encode())
    replies = server.makefile("rb")
    for line in replies:
        print(line.decode(), end="")
        match line.decode().split():
            case ["ACCEPTED", _, _, _, piece_size]:
                pass
            case ["PIECE", _, number, size]:
                out.seek(int(number) * int(piece_size))
                out.write(replies.read(int(size)))
                server.sendall(f"ACK {name} {number}\n".encode())
            case ["WAIT" | "LOST", *_]:
                pass
            case ["DONE", _]:
                sys.exit()
            case _:
                break
sys.exit(f"{output} is incomplete")
