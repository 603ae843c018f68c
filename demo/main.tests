import system { FakeLog, FakeStdout }

fn run_demo() -> Text {
  var stdout = FakeStdout.new()
  code = with Console = edit stdout, Log = FakeLog.new() { main() }
  expect code == 0
  stdout.out.utf8_lossy()
}

test "a run of typing is undone at once, and is one step in a plan" {
  expect run_demo().starts_with("""
    After a rename and three runs of typing:
      shape.py  def size(): ...
      main.py   print(size())  # in cm
      test.py   assert size()
      todo.txt  tidy up, ship, relax
    After undoing the last run:
      shape.py  def size(): ...
      main.py   print(size())  # in cm
      test.py   assert size()
      todo.txt  tidy up, ship
    Undo in shape.py would revert:
      Type a comment (main.py)
      Rename area to size (shape.py, main.py, test.py)

    """)
}

test "the rename is undone in every file, and then a split one in just one file" {
  printed = run_demo()
  expect printed.contains("Refused until you reopen test.py.")
  expect printed.contains("""
    After reopening test.py and undoing:
      shape.py  def area(): ...
      main.py   print(area())
      test.py   assert area()
      todo.txt  tidy up, ship
    After another rename was split, and undone in one file:
      shape.py  def extent(): ...
      main.py   print(extent())
      test.py   assert area()
      todo.txt  tidy up, ship

    """)
}

test "a rename is redone in every file, and then the comment that was undone with it" {
  expect run_demo().ends_with("""
    Redo in shape.py would bring back:
      Rename extent to span (shape.py, main.py, test.py)
    After a third rename was undone with a comment, and redone:
      shape.py  def span(): ...
      main.py   print(span())
      test.py   assert span()
      todo.txt  tidy up, ship
    After redoing the comment:
      shape.py  def span(): ...
      main.py   print(span())  # in mm
      test.py   assert span()
      todo.txt  tidy up, ship

    """)
}
