import system { FakeLog, FakeStdout }

test "the rename is undone in every file, and then a split one in just one file" {
  var stdout = FakeStdout.new()
  code = with Console = edit stdout, Log = FakeLog.new() { main() }
  printed = stdout.out.utf8_lossy()
  expect code == 0 and printed.contains("Refused until you reopen test.py.")
  expect printed.ends_with("""
    After reopening test.py and undoing:
      shape.py  def area(): ...
      main.py   print(area())
      test.py   assert area()
      todo.txt  tidy up, ship
    After another rename was split, and undone in one file:
      shape.py  def extent(): ...
      main.py   print(extent())
      test.py   assert area()
      todo.txt  tidy up, ship

    """)
}
