import system { FakeLog, FakeStdout }

test "the tap is seen, and the button comes to rest wide and gray" {
  var stdout = FakeStdout.new()
  code = with Console = edit stdout, Log = FakeLog.new() { main() }
  expect code == 0

  printed = stdout.out.utf8_lossy()
  expect printed.contains(" 460 ms  #143ca0 ##########                     next: at(540ms)\n")
  expect printed.ends_with(" 700 ms  #969696 ############################## next: settled\n")
}
