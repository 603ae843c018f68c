// Changes that can't be copied or compared, have a cleanup, or hold an open file.
import crossundo { History, NotShared }
import io
import system { FakeDisk }
import ./helpers/backups { Backup, FakeStore, Store, backup }
import ./helpers/edits { handed_back, unreached }

with Store = FakeStore.new()

unique type Stroke { width: F64 }

test "a change needn't be something that can be copied or compared" {
  var history = History<Int, Stroke>.new()
  history.record("Draw", 7, Stroke { width: 0.5 })
  expect history.undo(try history.plan_undo(7), undone => undone[7][0].width) == 0.5
  expect history.redo(try history.plan_redo(7), redone => redone[7][0].width) == 0.5
}

test "a change that joins needn't be something that can be copied or compared" {
  var history = History<Int, Stroke>.new()
  for width in [0.5, 1.5] { history.continue_step("Draw", 7, Stroke { width }) }
  widths = history.undo(try history.plan_undo(7), undone => undone[7].map(stroke => stroke.width))
  expect widths == [1.5, 0.5]
}

type Images = History<Text, Backup>

test "a change is freed once, when the history is dropped" {
  var history = Images.new()
  history.record("Blur", "a", backup(1))
  expect history.undo(try history.plan_undo("a"), handed_back) == "a=1"
  expect history.redo(try history.plan_redo("a"), handed_back) == "a=1"
  expect history.undo(try history.plan_undo("a"), handed_back) == "a=1"
  expect Store.all_freed() == []
  _ = take history
  expect Store.all_freed() == [1]
}

test "new work and forgetting free just the changes that leave" {
  var history = Images.new()
  crop = history.record_shared("Crop", [("a", backup(1)), ("b", backup(2))])
  for number in [3, 4] { history.continue_step("Paint", "a", backup(number)) }
  expect history.undo(try history.plan_undo("b"), handed_back) == "a=4,3,1 b=2"
  expect Store.all_freed() == []

  history.record("Fill", "a", backup(5))
  expect Store.all_freed() == [1, 3, 4]
  expect history.redo(try history.plan_redo("b"), unreached) fails :must_split([crop])
  history.split(crop)
  expect history.redo(try history.plan_redo("b"), handed_back) == "b=2"
  expect Store.all_freed() == [1, 3, 4]

  history.forget("b")
  expect Store.all_freed() == [1, 2, 3, 4]
  _ = take history
  expect Store.all_freed() == [1, 2, 3, 4, 5]
}

test "a shared step's changes are freed as it loses their documents, and then it's gone" {
  var history = Images.new()
  history.record("Blur", "a", backup(1))
  crop = history.record_shared("Crop", [("a", backup(2)), ("b", backup(3))])
  expect history.undo(try history.plan_undo("b"), handed_back) == "a=2 b=3"
  history.close("a")
  history.record("Fill", "a", backup(4))
  expect Store.all_freed() == [2] and history.is_closed("a")

  history.forget("a")
  expect Store.all_freed() == [1, 2, 4] and Int(crop) == 2
  expect history.redo(try history.plan_redo("b"), unreached) fails :must_split([crop])
  history.forget("b")
  expect Store.all_freed() == [1, 2, 3, 4]
  expect history.split(crop) fails NotShared { action: crop }
}

test "a refusal gives and frees nothing" {
  var history = Images.new()
  history.record_shared("Crop", [("a", backup(1)), ("b", backup(2))])
  plan = try history.plan_undo("a")
  history.close("b")
  expect history.undo(plan, unreached) fails :closed(["b"])
  history.reopen("b")
  history.record("Fill", "b", backup(3))
  expect history.undo(plan, unreached) fails :stale
  expect history.undo(try history.plan_undo("a"), handed_back) == "a=1 b=3,2"
  expect Store.all_freed() == []
  _ = take history
  expect Store.all_freed() == [1, 2, 3]
}

data DiskFull {}

test "if reverting or applying fails, the step stays marked, and its change is kept" {
  var history = Images.new()
  history.record("Blur", "a", backup(1))
  expect history.undo(try history.plan_undo("a"), _ => { fail DiskFull {} }) fails DiskFull {}
  expect history.plan_undo("a") is none
  expect history.redo(try history.plan_redo("a"), _ => { fail DiskFull {} }) fails DiskFull {}
  expect history.plan_redo("a") is none
  expect history.undo(try history.plan_undo("a"), handed_back) == "a=1" and Store.all_freed() == []
}

type Saved { file: io.File }

test "a change's file is open each time it's lent"
    with Fs, Disk, FileInfo, FileControl = FakeDisk.new() {
  io.save("backup", "pixels")
  var history = History<Text, Saved>.new()
  history.record("Blur", "a", Saved { file: io.open("backup") })
  undone = history.undo(try history.plan_undo("a"), changes => changes["a"][0].file.read_all())
  redone = history.redo(try history.plan_redo("a"), changes => changes["a"][0].file.read_all())
  expect undone.utf8() == "pixels" and redone.utf8() == "pixels"
}
