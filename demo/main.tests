import system { FakeLog, FakeStdout }

test "the demo shows a tight label, what it cost, and a refusal" {
  var stdout = FakeStdout.new()
  code = with Console = edit stdout, Log = FakeLog.new() { main() }
  expect code == 0
  printed = stdout.out.utf8_lossy()
  expect printed.contains("|1400 NW MLK Blvd Ste 210|\n|Portland, OR 97209-1234 |\n")
  expect printed.contains("  company: dropped (cost 20)\n")
  expect printed.contains("  unit: shares a line (cost 1)\n  unit: Suite became Ste (cost 1)\n")
  expect printed.ends_with("Refused: there's no room for unit, city\n")
}
