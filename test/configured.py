#!/usr/bin/env python3
"""Tests devices that begin configured."""
from harness import Bench, exchanging, expect_conversations, write_hub, write_tests

write_hub(ports=4, devices=[
    {"port": 3, "configured": 2, "descriptor": "aa", "configurations": [
        {"descriptor": "01", "endpoints": [{"number": 1, "data": "11"}]},
        {"descriptor": "02", "endpoints": [{"number": 1, "data": "22", "writable": True}]}]},
    {"port": 1, "descriptor": "bb", "configurations": []},
])

ACK = "800000", "ack"
READ = "1000020301", "read address=3 endpoint=1"
FIRST_DATA = "82000122", "data payload=22"

cases = {
    "PASS ready (8 messages)": [
        (*READ, *FIRST_DATA),
        ("02000103", "get_status port=3", "8400020503", "status state=configured address=3"),
        ("02000101", "get_status port=1", "8400020100", "status state=attached address=0"),
        ("080000", "get_changes", "8200020103", "data payload=0103"),
        ("0700020301", "configure port=3 configuration=1", *ACK),
        (*READ, "82000111", "data payload=11"),
        ("0700020302", "configure port=3 configuration=2", *ACK),
        ("110003030199", "write address=3 endpoint=1 payload=99", *ACK),
    ],
    "FAIL takes_over: message 5 (read address=3 endpoint=1) was stalled: the address isn't configured": [
        ("230003031001", "fault port=3 code=10 count=1", *ACK),
        (*READ, "810000", "stall: a fault was injected (excused)"),
        (*READ, *FIRST_DATA),
        ("03000103", "reset port=3", *ACK),
        (*READ, "810000", "stall: the address isn't configured"),
    ],
    "PASS unplugs (5 messages)": [
        ("110003030177", "write address=3 endpoint=1 payload=77", *ACK),
        ("2100020300", "unplug port=3 delay=0", *ACK, "2 ! unplugged port=3"),
        ("2200020301", "plug port=3 device=1", *ACK),
        (*READ, "810000", "stall: the address isn't configured (excused)"),
        ("02000103", "get_status port=3", "8400020100", "status state=attached address=0"),
    ],
    "PASS watches (1 message)": [(*READ, *FIRST_DATA)],
}

# Each begins from the file, whether it follows a test that wrote, reset or unplugged, or runs beside it.
for jobs in ["1", "4"]:
    expect_conversations(cases, "-j", jobs, "--timeout", "60s")

# On the largest hub, every address is in use from the start, by a device in its last configuration.
ports, addresses = range(1, 256), range(1, 128)
devices = [{"port": port, "descriptor": "", "configurations": []} for port in ports]
for device in devices[:127]:
    last = {"descriptor": "", "endpoints": [{"number": 255, "data": f"{device['port']:02x}" * 1024}]}
    device.update(configured=255, configurations=[{"descriptor": ""}] * 254 + [last])
write_hub(ports=255, devices=devices)
exchanges = [
    *[(f"100002{address:02x}ff", "820400" + f"{address:02x}" * 1024) for address in addresses],
    *[(f"020001{port:02x}", f"84000205{port:02x}" if port <= 127 else "8400020100") for port in ports],
    ("080000", "8200ff" + bytes(ports).hex()),
    ("030001ff", "800000"),
    ("040001ff", "800000"),
    *[(f"050002ff{address:02x}", "810000") for address in addresses],
]
write_tests({"all_ready": exchanging(exchanges)})
Bench("--timeout", "60s").expect_results([
    "FAIL all_ready: message 386 (set_address port=255 address=1) was stalled: the address is in use",
])
