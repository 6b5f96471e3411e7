#!/usr/bin/env -S python3 -B
"""Finds and configures every device, and then talks to both."""
from lib.bus import *

addresses = {}
for port in range(1, send(COUNT_PORTS)[0] + 1):
    if send(GET_STATUS, port)[0] != ATTACHED:
        continue
    send(RESET, port)
    send(END_RESET, port)
    address = len(addresses) + 1
    addresses[send(GET_DESCRIPTOR, port, 0).hex()] = address
    send(SET_ADDRESS, port, address)
    send(CONFIGURE, port, 1)

thermometer, loopback = addresses["12340001"], addresses["12340002"]
assert send(READ, thermometer, 1) == bytes([0, 21])
send(WRITE, loopback, 1, *b"hello")
assert send(READ, loopback, 1) == b"hello"
