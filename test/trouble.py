#!/usr/bin/env python3
"""Tests unplugs and faults."""
from harness import Bench, exchanging, expect_conversations, expect_equal, log_of, write_hub, write_tests

write_hub(ports=2, devices=[
    {"port": 1, "descriptor": "aa", "configurations": [
        {"descriptor": "01", "endpoints": [{"number": 1, "data": "15", "writable": True}]}]},
    {"descriptor": "bb", "configurations": []},
])

ACK = "800000", "ack"
ATTACHED = "8400020100", "status state=attached address=0"
INJECTED = "810000", "stall: a fault was injected (excused)"
RESET = "03000101", "reset port=1"
END_RESET = "04000101", "end_reset port=1"
SET_ADDRESS = "0500020105", "set_address port=1 address=5"
READ = "1000020501", "read address=5 endpoint=1"
GET_CHANGES = "080000", "get_changes"
EXPECT_STALL = "200000", "expect_stall"

cases = {
    "PASS moves (16 messages)": [
        (*RESET, *ACK),
        (*END_RESET, *ACK),
        (*SET_ADDRESS, *ACK),
        ("0700020101", "configure port=1 configuration=1", *ACK),
        ("110003050199", "write address=5 endpoint=1 payload=99", *ACK),
        ("2100020100", "unplug port=1 delay=0", *ACK, "6 ! unplugged port=1"),
        ("2200020201", "plug port=2 device=1", *ACK),
        (*READ, "810000", "stall: the address isn't configured (excused)"),
        (*GET_CHANGES, "8200020102", "data payload=0102"),
        (*GET_CHANGES, "820000", "data payload="),
        ("02000102", "get_status port=2", *ATTACHED),
        ("03000102", "reset port=2", *ACK),
        ("04000102", "end_reset port=2", *ACK),
        ("0500020205", "set_address port=2 address=5", *ACK),
        ("0700020201", "configure port=2 configuration=1", *ACK),
        (*READ, "82000115", "data payload=15"),
    ],
    "FAIL pulled: message 8 (set_address port=1 address=5) was stalled: the port hasn't been reset": [
        ("2100020102", "unplug port=1 delay=2", *ACK),
        (*RESET, *ACK),
        (*END_RESET, *ACK, "3 ! unplugged port=1"),
        (*SET_ADDRESS, "810000", "stall: the port has no device (excused)"),
        ("2200020102", "plug port=1 device=2", *ACK),
        (*SET_ADDRESS, "810000", "stall: the port hasn't been reset (excused)"),
        ("02000101", "get_status port=1", *ATTACHED),
        (*SET_ADDRESS, "810000", "stall: the port hasn't been reset"),
    ],
    "FAIL retries: message 9 (set_address port=1 address=200) was stalled: "
    "the address isn't between 1 and 127": [
        ("230003010302", "fault port=1 code=03 count=2", *ACK),
        (*RESET, *INJECTED),
        (*EXPECT_STALL, *ACK),
        (*RESET, *INJECTED),
        ("02000101", "get_status port=1", *ATTACHED),
        (*RESET, *ACK),
        (*END_RESET, *ACK),
        ("230003010501", "fault port=1 code=05 count=1", *ACK),
        ("05000201c8", "set_address port=1 address=200",
         "810000", "stall: the address isn't between 1 and 127"),
        (*SET_ADDRESS, *INJECTED),
        (*SET_ADDRESS, *ACK),
    ],
    "FAIL unused: message 3 (fault port=1 code=10 count=1) never took effect": [
        (*EXPECT_STALL, *ACK),
        ("2200020201", "plug port=2 device=1", "810000", "stall: the device is already plugged in"),
        ("230003011001", "fault port=1 code=10 count=1", *ACK),
        ("2100020103", "unplug port=1 delay=3", *ACK),
        (*RESET, *ACK),
        (*END_RESET, *ACK),
    ],
}

# They all run at once, and none sees another's trouble.
expect_conversations(cases, "-j", "4", "--timeout", "60s")

# The largest hub has every fault set on every port, and then all its devices leave together.
ports = range(1, 256)
devices = [{"port": port, "descriptor": "", "configurations": []} for port in ports]
write_hub(ports=255, devices=devices)
all_ports = "080000", "8200ff" + bytes(ports).hex()
codes = ["03", "04", "05", "06", "07", "10", "11"]
exchanges = [
    all_ports,
    *[(f"230003{port:02x}{code}ff", "800000") for port in ports for code in codes],
    *[(f"210002{port:02x}ff", "800000") for port in reversed(ports)],
    *[(f"030001{port:02x}", "810000") for port in ports],
    *[(f"220002{port:02x}{256 - port:02x}", "800000") for port in ports],
    *[(f"040001{port:02x}", "810000") for port in ports],
    all_ports,
]
write_tests({"all_leave": exchanging(exchanges)})
Bench("--timeout", "60s").expect_results(
    ["FAIL all_leave: message 3 (fault port=1 code=04 count=255) never took effect"]
)
expect_equal(
    [line for line in log_of("all_leave").splitlines() if "!" in line],
    [f"{1 + 255 * 9} ! unplugged port={port}" for port in ports],
)
