"""A small client: python3 examples/demo.py PORT, for a display that has just been started."""
import socket
import struct
import sys
import time

connection = socket.create_connection(("127.0.0.1", int(sys.argv[1])))
incoming = connection.makefile("rb")


def receive():
    kind, size = struct.unpack(">cH", incoming.read(3))
    payload = incoming.read(size)
    if kind == b"x":
        sys.exit(f"refused with code {payload[0]}")
    return payload


def ask(kind, payload=b""):
    connection.sendall(struct.pack(">cH", kind, len(payload)) + bytes(payload))
    return receive()


def show_when_settled(title):
    while ask(b"S")[:2] != b"\0\0":
        time.sleep(0.02)
    print(title)
    columns = ask(b"I")[1]
    cells = "".join(chr(0x2800 + dots) for dots in ask(b"P"))
    for start in range(0, len(cells), columns):
        print(f"  |{cells[start:start + columns]}|")


hello_world = bytes(ord(cell) - 0x2800 for cell in "⠓⠑⠇⠇⠕⠀⠺⠕⠗⠇⠙")
ask(b"W", struct.pack(">BI", 0, 1) + hello_world)
show_when_settled("hello world")

ask(b"R", [1])
ask(b"F", [1, 0, 0xFF])
ask(b"B", [0, 8, 1])
show_when_settled("The r's cell sticks, so the word moves down. A finger is in the way of its w.")

ask(b"L", [1, 0])
show_when_settled("The finger lifts.")

ask(b"D", [1, 2])
ask(b"U", [1, 2])
ask(b"E", struct.pack(">Q", 0))
row, offset = struct.unpack_from(">BH", receive(), 13)
print(f"The cursor key at row 1, column 2 reports source row {row}, offset {offset}.")
