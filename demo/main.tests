import system { FakeLog, FakeStdout }

test "the customer is sent to York, and then to Hull" {
  var stdout = FakeStdout.new()
  code = with Console = edit stdout, Log = FakeLog.new() { main() }
  expect code == 0
  expect stdout.out.utf8_lossy().lines() == [
    "The branches open.",
    "A customer asks in Leeds.",
    "  request 1 gains York",
    "York sells its spare coat, but the sale is voided.",
    "York sells it after all, and Hull gets a delivery.",
    "  request 1 loses York",
    "  request 1 gains Hull",
    "The customer collects a coat in Hull.",
    "  request 1 loses Hull",
  ]
}
