// Files of descriptors and runs of messages that the tests of several modules share.
pub module

import wire/messages { Message }

pub const one_port =
  `{"ports": 1, "devices": [{"port": 1, "descriptor": "d1", "configurations": []}]}`

// Ports 1 and 2 have devices, and port 3 is empty. Device 3 is unplugged.
pub const three_ports: [u8] = embed "three_ports.json"

pub fn file_with(ports: Int, devices: [Str]) -> Text {
  "\{\"ports\": {ports}, \"devices\": [{devices.join(", ")}]}"
}

// A device whose descriptors are empty. It also has any `members`, such as `"port": 1`.
pub fn device_with(members: Str = "", configurations: Size = 0) -> Text {
  listed = List.filled(configurations, `{"descriptor": ""}`).join(", ")
  comma = if members.is_empty() { "" } else { ", " }
  "\{{members}{comma}\"descriptor\": \"\", \"configurations\": [{listed}]}"
}

// Each of these gives the messages that take a port's device to that state.
pub fn woken(port: u8) -> List<Message> { [:reset(port), :end_reset(port)] }

pub fn addressed(port: u8, address: u8) -> List<Message> {
  woken(port) + [:set_address(port, address)]
}

pub fn configured(port: u8, address: u8) -> List<Message> {
  addressed(port, address) + [:configure(port, 1)]
}
