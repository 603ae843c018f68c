#!/bin/sh
# Adds the package to a new project as README.md says to, and releases programs that use it.
# A release proves the package's guards again, and assumes less than a proof in this folder does.
# It takes over a minute, so run it by hand, from the top of the project.
set -eu

package=$PWD
work=$(mktemp -d)
trap 'rm -rf "$work"' EXIT

# Prints README.md's block of code in this language.
readme_block() {
  sed -n "/^\`\`\`$1\$/,/^\`\`\`\$/p" "$package/README.md" | sed '1d;$d'
}

# Releases src/main.stet, and compares what it prints with standard input.
release_and_expect() {
  stet release < /dev/null
  out/main < /dev/null > "$work/printed"
  diff - "$work/printed"
}

cd "$work"
stet new app tool empty
cd app
stet add "$package" me/crossundo

sed 's|^import crossundo|import me/crossundo|' "$package/slow/every_call.stet" > src/main.stet
release_and_expect <<END
Fade again: 1 undone, 1 left
Fade both: this plan has a shared step that has lost a document
Fade both: 1 undone, 0 left
Fade both: 1 redone, 1 left
Fade again: 1 redone, 0 left
END

readme_block stet > src/main.stet
readme_block text | release_and_expect

cat > src/main.stet <<'END'
import me/crossundo { History }

fn main() {
  var history = History<List<Text>, Text>.new()
  history.record("Type", ["src", "a.py"], "x")
  Console.print("{history.steps(["src", "a.py"]).size}")
}
END
echo 1 | release_and_expect
