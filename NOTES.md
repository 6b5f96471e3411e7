# Notes

## Open questions
- **What are the bus's messages?** SPEC.md doesn't give them, so the bench defines its own, in
  README.md. If the bus already has a format, it belongs in src/wire.
- **How does a host enumerate a device whose address always stalls?** Unlike in USB, it names the
  hub's port to read descriptors and to configure. Only reads and writes go to an address.
- **Does a stall fail the test?** Yes: the message that the hub stalled is one that "broke the
  rules". So that a driver's handling of stalls can be tested too, a test may announce one first.
- **Does a test that sends nothing pass?** Yes, if it exits with 0. Its line says "0 messages".

## Rules that must always hold
1. A hub accepts an address for a port only after that port has been reset.
2. An address is between 1 and 127, and no two devices on a hub share one.
3. A request to an address that isn't configured gets a stall, and never data.
4. A truncated or overlong message is an error, and is never taken for a partial message.
5. Every test binary gets exactly one result, and a timeout or a crash is a failure.
6. A test that broke a rule never passes, and its result names the first message that did.
7. Every message is in its test's transcript, and no test sees another's hub.
