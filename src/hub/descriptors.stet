// The file of descriptors, which says what devices a hub has, and where they begin.
pub module

import codec
import json { Json }
import wire/messages { Payload }

pub data Layout { ports: PortCount, devices: Devices }
  where devices.all(device => device.port is not some(port) or 1 <= port <= ports),
    "has a device on a port that the hub lacks",
    have_own_ports(devices), "has two devices on one port"

fn have_own_ports(devices: [Device]) -> Bool {
  every at, device in devices {
    every earlier in 0..at { device.port is none or devices[earlier].port != device.port }
  }
}

pub Layout is Json

pub type PortCount = u8 where it >= 1

// They're numbered from 1, and a message names one in a byte.
pub type Devices = List<Device> where it.size <= 255

// The hub passes descriptors on without reading them, so they can be in any format, or broken on
// purpose. Configurations are numbered from 1. A device with no port begins unplugged. One that's
// `configured` begins in that configuration, and its address is the number of its port.
pub data Device { port: u8?, configured: Int?, descriptor: Hex, configurations: Configurations }
  where configured is not some(number) or 1 <= number <= configurations.size,
    "begins configured with a configuration that it lacks",
    configured is none or port is not none, "begins configured, but has no port",
    configured is none or port is not some(address) or address <= 127,
    "begins configured on a port above 127, whose number can't be its address"

pub type Configurations = List<Configuration> where it.size <= 255

pub data Configuration { descriptor: Hex, endpoints: List<Endpoint> = [] }
  where Set.of(endpoints.map(each => each.number)).size == endpoints.size,
    "has two endpoints with one number"

// A read returns `data`, and a write replaces it.
pub data Endpoint { number: u8, data: Hex = Hex { bytes: [] }, writable: Bool = false }

// Bytes that the file gives in hex, with any spaces between them.
pub data Hex { bytes: Payload }

pub Hex is Shown {
  fn text(self) -> Text { codec.hex(@bytes) }
}

pub Hex is FromText {
  misfit = "must be at most 1,024 bytes, each as two hex digits"

  fn read(text: Str) -> Hex? {
    var bytes = List<u8>()
    for group in text.split(' ') { bytes.append(try codec.from_hex(group)) }
    Hex { bytes: try Payload.of(bytes) }
  }
}

// A misspelled name is an error, since ignoring it would quietly test against another device.
pub fn parse(source: [u8]) -> Layout fails json.Error { json.decode_strict<Layout>(source) }
