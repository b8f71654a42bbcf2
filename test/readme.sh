#!/bin/sh
# Runs README.md's example with the commands that it gives, and checks that it prints what it shows.
set -e
package=$(pwd)
scratch=$(mktemp -d)
trap 'rm -rf "$scratch"' EXIT

block() { sed -n "/^\`\`\`$1\$/,/^\`\`\`\$/p" "$package/README.md" | sed '1d;$d'; }

cd "$scratch"
eval "$(block sh | sed 's|PATH/TO/THIS/FOLDER|"$package"|')"
block stet > src/main.stet
stet run > printed.txt
block text | diff - printed.txt
