#!/bin/sh
# Runs README.md's example in a new project, and compares its output with what README.md shows.
set -eu

package=$PWD
block() { sed -n "/^\`\`\`$1\$/,/^\`\`\`\$/p" "$package/README.md" | sed '1d;$d'; }

work=$(mktemp -d)
trap 'rm -rf "$work"' EXIT
cd "$work"
cp "$package/package.stet" .
stet add "$package" local/handover
block stet > main.stet
block text > expected.txt
stet run main.stet > printed.txt
diff expected.txt printed.txt
