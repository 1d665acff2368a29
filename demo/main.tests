import system as host

test "the players are freed at once, and the alarm only after it has rung" {
  var stdout = host.FakeStdout.new()
  code = with Console = edit stdout, Log = host.FakeLog.new() { main() }
  expect code == 0
  expect stdout.out.utf8_lossy() == """
    Freed Pong
    Freed Ping
    Kept Screen: Screen faces the outside.
    Kept Herald: Screen faces the outside. Herald knows Screen. A message for Alarm mentions Herald. Alarm has mail.
    Kept Alarm: Screen faces the outside. Herald knows Screen. A message for Alarm mentions Herald. Alarm has mail.
    On the screen: Time to get up!
    Freed Alarm
    Freed Herald
    Kept Screen: Screen faces the outside.

    """
}
