import system { FakeLog, FakeStdout }

test "the bold letters stay where they were" {
  var stdout = FakeStdout.new()
  code = with Console = edit stdout, Log = FakeLog.new() { main() }
  expect code == 0
  expect stdout.out.utf8_lossy().lines() == [
    "start       so**oo**",
    "typing      soo**oo**",
    "paste       soo**oo** teh",
    "correction  soo**oo** the ",
    "composition soo**oo** the 猫",
    "drag        the soo**oo** 猫",
  ]
}
