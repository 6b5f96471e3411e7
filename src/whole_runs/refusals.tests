// The runs that can't begin, and the files of descriptors that are accepted or refused.
import hub/samples { device_with, file_with }
import server/scenarios { CommandResult, read_file, run_command, start_command, wait, write_file }
import ../main { add_test, lost_line, refusal, with_bench }

with scenarios

test "a run that can't begin exits with 2, and says why" {
  with_bench(() => {
    add_test("good", [])
    write_file("bad.json", `{"ports": 0, "devices": []}`)
    write_file("empty/lib/helper", "")
    expect refusal("tests -d lost.json") == "hubbench: lost.json: no such file or folder\n"
    expect refusal("tests -d bad.json").starts_with(`hubbench: bad.json: "ports": must be`)
    expect refusal("empty -d hub.json") == "hubbench: empty has no test binaries\n"
    for folder in ["tests", "./tests/", "empty/../tests"] {
      expect refusal("tests -d hub.json --transcripts {folder}").contains("can't go in the folder")
    }

    expect refusal("tests -d hub.json -j 0").contains("--jobs")
    expect refusal("tests -d hub.json --timeout 0s").contains("--timeout")
  })
}

test "two runs can't share a folder of transcripts" {
  with_bench(() => {
    add_test("slow", [:sleep(5s)])
    first = start_command("tests -d hub.json")
    wait(1s)
    expect refusal("tests -d hub.json") == "hubbench: another run is writing to transcripts\n"
    expect run_command("tests -d hub.json --transcripts other").exit_code == 0
    expect first.wait_for_exit(1m) == 0
  })
}

fn run_with_devices(ports: Int, devices: [Str]) -> CommandResult {
  write_file("hub.json", file_with(ports, devices))
  write_file("tests/lost", "#!/bin/sh\n")
  run_command("tests -d hub.json")
}

// What `run_with_devices` gives if the file is accepted.
fn accepted() -> CommandResult {
  CommandResult { exit_code: 1, stdout: "{lost_line("lost")}0 passed, 1 failed\n" }
}

test "a file is refused if a descriptor has a byte of one digit" {
  with_bench(() => {
    device = `{"port": 1, "descriptor": "12 3 4", "configurations": []}`
    finished = run_with_devices(1, [device])
    expect finished.exit_code == 2 and finished.stdout == ""
    expect finished.stderr.starts_with(`hubbench: hub.json: "devices[0].descriptor": `)
  })
}

test "a file may have unplugged devices, up to 255 in all, but none on port 0" {
  with_bench(() => {
    spare = device_with()
    expect run_with_devices(1, [spare, device_with(`"port": 1`), spare]) == accepted()

    most = [device_with(`"port": 2`)] + List.filled(254, spare)
    expect run_with_devices(2, most) == accepted()

    for devices in [most + [spare], [spare, device_with(`"port": 0`)]] {
      write_file("hub.json", file_with(2, devices))
      expect refusal("tests -d hub.json").starts_with("hubbench: hub.json: ")
    }
  })
}

test "a file may have devices that begin configured, beside others" {
  with_bench(() => {
    expect run_with_devices(1, [device_with(`"port": 1, "configured": 1`, 1)]) == accepted()

    mixed = [
      device_with(`"port": 4, "configured": 3`, 3),
      device_with(`"port": 1`),
      device_with(configurations: 1),
      device_with(`"port": 2, "configured": 1`, 2),
    ]
    expect run_with_devices(4, mixed) == accepted()

    nulls = [device_with(`"port": 1, "configured": null`), device_with(`"configured": null`, 1)]
    expect run_with_devices(2, nulls) == accepted()
  })
}

fn refused_device(at: Int, problem: Str) -> CommandResult {
  CommandResult { exit_code: 2, stderr: "hubbench: hub.json: \"devices[{at}]\": {problem}\n" }
}

test "a file is refused if one of its devices can't begin configured as it says" {
  with_bench(() => {
    lacking = "begins configured with a configuration that it lacks"
    two = [device_with(`"port": 1`, 2), device_with(`"port": 2, "configured": 2`, 1)]
    expect run_with_devices(2, two) == refused_device(1, lacking)
    expect run_with_devices(1, [device_with(`"port": 1, "configured": 0`, 1)])
      == refused_device(0, lacking)
    expect run_with_devices(2, [device_with(`"configured": 1`, 1)])
      == refused_device(0, "begins configured, but has no port")
    expect run_with_devices(128, [device_with(`"port": 128, "configured": 1`, 1)])
      == refused_device(
        0,
        "begins configured on a port above 127, whose number can't be its address",
      )
    expect read_file("transcripts/lost.log") is none
  })
}
