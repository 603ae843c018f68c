#!/bin/sh
# Adds the package to a new project as README.md says to, and releases a program that uses it.
# A release proves the package's guards again, and assumes less than a proof in this folder does.
set -eu

package=$PWD
work=$(mktemp -d)
trap 'rm -rf "$work"' EXIT

# Prints README.md's block of code in this language.
readme_block() {
  sed -n "/^\`\`\`$1\$/,/^\`\`\`\$/p" "$package/README.md" | sed '1d;$d'
}

cd "$work"
stet new app tool empty
cd app
stet add "$package" me/crossundo

readme_block stet > src/main.stet
stet release
out/main > "$work/printed"
readme_block text | diff - "$work/printed"
