"""The bus's messages over standard streams, for the example's tests."""
import struct
import sys

COUNT_PORTS, GET_STATUS, RESET, END_RESET, SET_ADDRESS, GET_DESCRIPTOR, CONFIGURE = range(1, 8)
GET_CHANGES, READ, WRITE = 0x08, 0x10, 0x11
EXPECT_STALL, UNPLUG, PLUG, FAULT = range(0x20, 0x24)
STALL = 0x81
ATTACHED = 1


def send(code, *body):
    """Sends a message, and returns the body of its reply, or None for a stall."""
    sys.stdout.buffer.write(struct.pack(">BH", code, len(body)) + bytes(body))
    sys.stdout.buffer.flush()
    reply, size = struct.unpack(">BH", sys.stdin.buffer.read(3))
    return None if reply == STALL else sys.stdin.buffer.read(size)
