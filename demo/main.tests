import system { FakeLog, FakeStdout }

const expected = """
  Monday, in 89 bytes:
    07700900001  Heron Mobile
    07700900123  Otter Telecom
    7700900123   unassigned
    01632960555  unassigned
  Tuesday, in 100 bytes:
    07700900001  Heron Mobile
    07700900123  Gull Wireless
    7700900123   unassigned
    01632960555  Otter Telecom
  Same bytes as a build from scratch: true
  """

test "the demo follows a number through two moves" {
  var stdout = FakeStdout.new()
  code = with Console = edit stdout, Log = FakeLog.new() { main() }
  expect code == 0 and stdout.out.utf8_lossy() == "{expected}\n"
}
