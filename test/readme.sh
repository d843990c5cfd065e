#!/bin/sh
# Runs each of README.md's programs as a user would, in a new project that adds the package, and
# compares what it prints with the output that's shown below it.
set -eu

package=$(pwd)
work=$(mktemp -d)
trap 'rm -rf "$work"' EXIT

# Prints the block of a kind that has this number, counting from 1.
block() {
  awk -v fence="\`\`\`$1" -v wanted="$2" '
    $0 == "```" { inside = 0 }
    inside { print }
    $0 == fence && ++seen == wanted { inside = 1 }
  ' "$package/README.md"
}

cd "$work"
stet new app tool empty
cd app
stet add "$package" local/marker

count=$(grep -c '^```stet$' "$package/README.md")
for number in $(seq "$count"); do
  block stet "$number" > src/main.stet
  stet run src/main.stet > printed.txt
  block text "$number" | diff - printed.txt
done

# The demos' tests speak for README.md's programs, so the code has to be the same.
code() { grep -v -e '^import ' -e '^//' -e '^$' | sed 's/^pub //'; }
expect_demo() {
  cat "$package/demo/scheduler.stet" "$package/demo/$2.stet" | code > demo.txt
  block stet "$1" | code | diff - demo.txt
}

expect_demo 2 recover
expect_demo 3 grow
