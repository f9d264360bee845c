#!/bin/sh
# Runs the first example in README.md as a user would, and compares what it prints with what's shown.
set -eu

package=$(pwd)
project=$(mktemp -d)
trap 'rm -rf "$project"' EXIT

# Prints the first block that's fenced as this language.
first_block() {
  awk -v fence="\`\`\`$1" '$0 == fence { on = 1; next } on && /^```/ { exit } on' "$package/README.md"
}

cd "$project"
stet new . tool empty
stet add "$package" me/fur
first_block stet > src/main.stet
stet run > printed.txt
first_block text | diff - printed.txt
