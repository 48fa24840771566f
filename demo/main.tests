import system { FakeLog, FakeStdout }

test "the first tap is seen, and the disabled button ignores the hover and the second" {
  var stdout = FakeStdout.new()
  code = with Console = edit stdout, Log = FakeLog.new() { main() }
  expect code == 0

  printed = stdout.out.utf8_lossy()
  expect printed.contains(" 460 ms  #143ca0 ##########                     next: at(540ms)\n")
  expect printed.contains(" 700 ms  #46c878 ############################## next: settled\n")

  at_rest = "#969696 ####################           next: settled\n"
  expect printed.ends_with(
    "1000 ms  {at_rest}1105 ms  pressed on\n1120 ms  {at_rest}1130 ms  pressed off\n1140 ms  {at_rest}"
  )
}
