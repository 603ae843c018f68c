// `stet prove` proves the package's claims for the types that this program uses, as well as for
// Int.
import ./every_call { check }

// This covers the package too, as the line in proved.stet does for Int.
must only panic explicitly

data File { folder: Text, number: u32 }

// A change that allows as little as any can. It can't be copied, compared or frozen, and it holds
// others.
unique type Edit { number: Int, opacity: F64 = 0.5, parts: List<Edit> = [] } cleanup free(number)

fn free(number: Int) { Log.line("free {number}") }

data NotANumber {}

fn main() {
  sketch = File { folder: "drafts", number: 1 }
  poster = File { folder: "drafts", number: 2 }
  check(sketch, poster, number => Edit { number, parts: [Edit { number }] }, made => made.number)

  // Reading one of these changes can fail, so the claims are proved for such a caller too.
  check<List<Text>, Text>(
    ["src", "a.py"],
    ["src", "b.py"],
    number => "{number}",
    text => text.to_int() else fail NotANumber {},
  )
}
