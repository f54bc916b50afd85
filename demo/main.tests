import system { FakeStdout }

test "the welding job gets from issue to closure" {
  var stdout = FakeStdout.new()
  with Console = edit stdout { _ = main() }
  expect stdout.out.utf8_lossy().lines() == [
    "refused, and still issued:",
    "  issued.hours is 16, but must be at most 12",
    "  issued.has_fire_watch is missing",
    "now isolated",
    "now active",
    "now suspended",
    "refused, and still suspended:",
    "  suspended.gas_test.flammable is 80, but must be at most 50",
    "now active",
    "now closed",
    "refused, and still closed:",
    "  the permit is closed",
  ]
}
