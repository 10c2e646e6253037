#!/bin/sh
# Follows README.md's first two examples in a new project, as a newcomer would.
set -e
package=$(pwd)
folder=$(mktemp -d)
trap 'rm -rf "$folder"' EXIT

# Prints README.md's nth block in this language.
block() {
  awk -v fence="\`\`\`$1" -v n="$2" '
    is_inside && $0 == "```" { exit }
    is_inside { print }
    $0 == fence && ++seen == n { is_inside = 1 }
  ' "$package/README.md"
}

cd "$folder"
eval "$(block sh 1 | sed 's|PATH/TO/THIS/FOLDER|"$package"|')"
block stet 1 > src/main.stet
stet run > printed.txt
block text 1 | diff - printed.txt

block stet 2 > src/main.stet
awk '/may run nothing/ { print "  may read real.csv, generated.csv" } { print }' package.stet > granted
mv granted package.stet
block csv 1 > real.csv
cp real.csv generated.csv

# Both rows are read, and two are too few to pass.
status=0
stet run > printed.txt || status=$?
test "$status" = 1
grep -q "^sizes: *too few observations (2 real, 2 generated)$" printed.txt
