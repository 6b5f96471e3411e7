#!/usr/bin/env -S python3 -B
"""Sets up trouble, and checks that a small driver gets over it."""
from lib.bus import *


class Driver:
    """It knows nothing of the test, and so never sends expect_stall."""

    def __init__(self):
        self.ports = {}  # by descriptor. A device's address is the number of its port.
        self.scan()

    def scan(self):
        for port in send(GET_CHANGES):
            self.ports = {name: known for name, known in self.ports.items() if known != port}
            if send(GET_STATUS, port)[0] == ATTACHED:
                self.enumerate(port)

    def enumerate(self, port):
        if all(send(RESET, port) is None for _ in range(3)):
            return
        send(END_RESET, port)
        self.ports[send(GET_DESCRIPTOR, port, 0).hex()] = port
        send(SET_ADDRESS, port, port)
        send(CONFIGURE, port, 1)

    def read(self, name):
        data = send(READ, self.ports[name], 1)
        if data is None:
            self.scan()
            data = send(READ, self.ports[name], 1)
        return data


THERMOMETER, TEMPERATURE = "12340001", bytes([0, 21])

# The thermometer's first two resets fail.
send(FAULT, 1, RESET, 2)
driver = Driver()

# It's pulled out after one more message, and then turns up on port 2.
send(UNPLUG, 1, 1)
assert driver.read(THERMOMETER) == TEMPERATURE
send(PLUG, 2, 1)
assert driver.read(THERMOMETER) == TEMPERATURE
assert driver.ports[THERMOMETER] == 2
