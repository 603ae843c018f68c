// Helpers for tests of cleanup: a change that owns something, and a record of when it's given back.

pub port Store {
  free(number: Int)
}

pub unique type Backup { pub readonly number: Int } cleanup Store.free(number)

pub Backup is Shown {
  fn text(self) -> Text { "{@number}" }
}

pub fn backup(number: Int) -> Backup { Backup { number } }

pub type FakeStore { freed: List<Int> = [] }

pub FakeStore is Store {
  fn free(edit self, number: Int) { @freed.push(number) }
}

pub fn FakeStore.new() -> FakeStore { FakeStore {} }

// Changes that leave together may be freed in any order. One that's freed twice is listed twice.
pub fn FakeStore.all_freed(self) -> List<Int> { @freed.sorted() }
