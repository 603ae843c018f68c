#!/bin/sh
# Adds the package to a new project as README.md says to, and releases programs that use it.
set -eu

package=$PWD
work=$(mktemp -d)
trap 'rm -rf "$work"' EXIT

# Prints README.md's block of code in this language.
readme_block() {
  sed -n "/^\`\`\`$1\$/,/^\`\`\`\$/p" "$package/README.md" | sed '1d;$d'
}

# Copies a file of importer/ into the new project.
bring() {
  sed 's|^import crossundo|import me/crossundo|' "$package/importer/$1" > "src/$1"
}

# Releases src/main.stet, and compares what it prints with standard input.
release_and_expect() {
  stet release < /dev/null
  out/main < /dev/null > "$work/printed"
  diff - "$work/printed"

  # A release that proves any of the package's claims does so for its own types, and the prover may
  # give up on any that weren't tried here. Its report lists what it trusts, and so says if it did.
  grep -q '^Trusted ' out/main.report
  if grep 'checker of claims' out/main.report; then
    echo "this release depends on the package's claims"
    exit 1
  fi
}

cd "$work"
stet new app tool empty
cd app
stet add "$package" me/crossundo

readme_block stet > src/main.stet
readme_block text | release_and_expect

cat > src/main.stet <<'END'
import me/crossundo { History }

fn main() {
  var history = History<List<Text>, Text>.new()
  history.record("Type", ["src", "a.py"], "x")
  Console.print("{history.steps(["src", "a.py"]).size}")
}
END
echo 1 | release_and_expect

bring every_call.stet
bring main.stet
release_and_expect < /dev/null

# The types that README.md says were checked. They're here and not in a file of their own, which
# `stet prove` would take most of a minute over for each pair.
cat > src/main.stet <<'END'
import io
import ./every_call { check }

type Id = distinct u64
type Place = untitled(Int) | saved(List<Text>)
data File { project: Text, parts: List<Text> }

type Command = insert(Int, Text) | group(List<Command>)
unique type Snapshot { number: Int }
unique type Backup { slot: Int } cleanup free(slot)
type Saved { file: io.File }

fn free(slot: Int) { Log.line("free {slot}") }

fn save(number: Int) -> Saved {
  io.save("saved/{number}", "{number}", durable: false)
  Saved { file: io.open("saved/{number}") }
}

fn read_back(saved: Saved) -> Int { number_in(saved.file.read_all().utf8_lossy()) }

fn number_in(text: Str) -> Int { text.to_int() else panic("a change is a number") }

fn main() {
  check<List<Text>, Map<Text, F64>>(
    [],
    [""],
    n => Map.of_pairs([("{n}", 0.5)]),
    map => number_in(map.key_at(0)),
  )

  check<Text, List<u8>>("a.py", "b.py", n => List.filled(n, u8(0)), bytes => bytes.size)
  check<Int, Int>(1, 2, n => n, n => n)
  check<Id, Int?>(Id(1), Id(2), n => if n == 1 { none } else { n }, n => n else 1)
  check<List<u8>, (Int, Text)>([1], [1, 2], n => (n, "text"), pair => pair.0)
  check<[u8; 16], Frozen<Text>>([1; 16], [2; 16], n => Frozen.of("{n}"), text => number_in(text))
  check<(Int, Text), Snapshot>((1, "a"), (1, "b"), n => Snapshot { number: n }, made => made.number)
  check<Text?, List<Text>>(none, "b", n => ["{n}"], lines => number_in(lines[0]))
  check<Place, Text>(:untitled(1), :saved(["b"]), n => "{n}", text => number_in(text))
  check<File, Command>(
    File { project: "p", parts: ["a"] },
    File { project: "p", parts: ["b"] },
    n => :group([:insert(n, "text")]),
    command => if command is :group([:insert(n, _)]) { n } else { 0 },
  )

  check<Text, Backup>("a.png", "b.png", n => Backup { slot: n }, backup => backup.slot)
  check<List<Text>, Saved>(["a.png"], ["b.png"], save, read_back)
  Console.print("all right")
}
END
mkdir saved
stet needs --fix
echo "all right" | release_and_expect

cat > src/main.stet <<'END'
import me/crossundo { History }

unique type Backup { slot: Int } cleanup free(slot)

fn free(slot: Int) { Console.print("free {slot}") }

fn main() {
  var history = History<Text, Backup>.new()
  history.record("Blur", "a.png", Backup { slot: 1 })
  plan = history.plan_undo("a.png") else return
  history.undo(plan, undone => {
    for change in undone["a.png"] { Console.print("restore {change.slot}") }
  })
}
END
printf 'restore 1\nfree 1\n' | release_and_expect
