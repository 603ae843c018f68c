// `stet prove` proves the package's claims for the types that this program uses, as well as for
// Int.
import ./every_call { check }

// This covers the package too, as the line in proved.stet does for Int.
must only panic explicitly

data File { folder: Text, number: u32 }

// A change that allows as little as any can. It can't be copied, compared or frozen, and it holds
// others.
unique type Edit { number: Int, opacity: F64 = 0.5, parts: List<Edit> = [] } cleanup free(number)

fn free(number: Int) { Log.line("free {number}") }

fn main() {
  sketch = File { folder: "drafts", number: 1 }
  poster = File { folder: "drafts", number: 2 }
  check(sketch, poster, number => Edit { number, parts: [Edit { number }] }, made => made.number)
}
