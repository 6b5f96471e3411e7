import ./samples { device_with, file_with }

fn problem_with(source: Str) -> Text {
  _ = parse(source) catch e { return "{e}" }
  "none"
}

fn hub_with(devices: [Str]) -> Text { file_with(2, devices) }

const plain = device_with(`"port": 1`)

test "a device is read with its configurations and endpoints" {
  layout = parse(hub_with([
    `{"port": 2, "descriptor": "12 AB cd", "configurations": [{"descriptor": "09", "endpoints": [`
      + `{"number": 1, "data": "ff"}, {"number": 2, "writable": true}]}]}`,
  ]))

  endpoints: List<Endpoint> = [
    Endpoint { number: 1, data: Hex { bytes: [0xff] }, writable: false },
    Endpoint { number: 2, data: Hex { bytes: [] }, writable: true },
  ]

  expect layout.ports == 2
  expect layout.devices == [
    Device {
      port: 2,
      configured: none,
      descriptor: Hex { bytes: [0x12, 0xab, 0xcd] },
      configurations: [Configuration { descriptor: Hex { bytes: [9] }, endpoints }],
    },
  ]
}

test "each device needs a port of its own" {
  expect problem_with(hub_with([plain, plain.replace("1", "2")])) == "none"
  expect problem_with(hub_with([plain, plain])).contains("two devices on one port")
  expect problem_with(hub_with([plain.replace("1", each("0", "3"))])).contains("the hub lacks")
}

test "a descriptor is hex, and fits in a reply" {
  expect problem_with(hub_with([plain.replace(`""`, "\"{"00".repeat(1024)}\"")])) == "none"

  bad = each("abc", "zz", "00".repeat(1025))
  expect problem_with(hub_with([plain.replace(`""`, "\"{bad}\"")]))
    == `"devices[0].descriptor": must be at most 1,024 bytes, each as two hex digits`
}

test "bytes of one digit aren't paired up into other bytes" {
  expect problem_with(hub_with([plain.replace(`""`, `"12 1 0 2 40 0"`)]))
    == `"devices[0].descriptor": must be at most 1,024 bytes, each as two hex digits`
}

test "spaces may go anywhere between bytes, and nowhere inside one" {
  var text = "", is_split = false
  for at in 0..=6 {
    spaces = each("", " ", "  ")
    if at % 2 == 1 and spaces != "" { is_split = true }
    text.add("{spaces}{"12abCD"[at..min(at + 1, 6)]}")
  }

  expect Hex.read(text)?.bytes == if is_split { none } else { [0x12, 0xab, 0xcd] }
}

fn with_configurations(count: Size) -> Text { hub_with([device_with(`"port": 1`, count)]) }

test "a device has no more configurations than a message can name" {
  expect problem_with(with_configurations(255)) == "none"
  expect problem_with(with_configurations(256)).starts_with(`"devices[0].configurations": `)
}

test "endpoints can't share a number" {
  twins = `[{"descriptor": "", "endpoints": [{"number": 1}, {"number": 1}]}]`
  expect problem_with(hub_with([plain.replace("[]", twins)])).contains("two endpoints")
}

test "a misspelled name is refused" {
  misspelled = `[{"descriptor": "", "endpoint": []}]`
  expect problem_with(hub_with([plain.replace("[]", misspelled)])).contains("endpoint")
}

const unplugged = device_with()

test "any number of devices may have no port, and they keep their place in the file" {
  layout = parse(hub_with([unplugged, plain, unplugged, plain.replace("1", "null")]))
  expect layout.devices.map(device => device.port) == [none, 1, none, none]
  expect problem_with(hub_with([plain, unplugged, plain])).contains("two devices on one port")
  expect problem_with(hub_with([unplugged, plain.replace("1", "0")])).contains("the hub lacks")
}

test "a file has no more devices than a message can name" {
  expect problem_with(hub_with(List.filled(255, unplugged))) == "none"
  expect problem_with(hub_with(List.filled(256, unplugged))).starts_with(`"devices": `)
}

// A hub of 255 ports, whose one device has these members and two configurations.
fn with_members(members: Str) -> Text { file_with(255, [device_with(members, 2)]) }

fn problem_with_members(members: Str) -> Text { problem_with(with_members(members)) }

test "a device may begin configured with any of its configurations, and null is the same as none" {
  expect parse(with_members(`"port": 1, "configured": 1`)).devices[0].configured == 1
  expect parse(with_members(`"port": 1, "configured": 2`)).devices[0].configured == 2

  port = each("1", "255", "null")
  expect parse(with_members(`"configured": null, "port": ` + port))
    == parse(with_members(`"port": ` + port))
}

test "a device can't begin configured with a configuration that it lacks" {
  lacking = `"devices[0]": begins configured with a configuration that it lacks`
  expect problem_with(hub_with([plain.replace("1", `1, "configured": 1`)])) == lacking
  expect problem_with_members(`"port": 1, "configured": ` + each("0", "3", "-1", "257")) == lacking
}

test "`configured` is a whole number" {
  expect problem_with_members(`"port": 1, "configured": ` + each("true", "1.5", `"1"`, "[1]"))
    .starts_with(`"devices[0].configured": `)
}

test "a device that begins configured needs a port, whose number can be an address" {
  expect problem_with_members(`"configured": 1` + each("", `, "port": null`))
    == `"devices[0]": begins configured, but has no port`
  expect problem_with_members(`"configured": 1, "port": 0`).contains("the hub lacks")
  expect problem_with_members(`"configured": 1, "port": 127`) == "none"
  expect problem_with_members(`"configured": 1, "port": ` + each("128", "255"))
    == `"devices[0]": begins configured on a port above 127, whose number can't be its address`
}
