#!/bin/sh
# Adds the package to a new program, and releases that. Run it from the package's folder.
#
# A caller's release proves the package's claims again, so it can fail where the package's own passes.
set -eu

package=$PWD
folder=$(mktemp -d)
trap 'rm -rf "$folder"' EXIT

stet new "$folder/shop" tool > /dev/null
cd "$folder/shop"
rm src/rules.stet src/main.tests test/run.sh
stet add "$package" shop/promostack > /dev/null

# Releases src/main.stet, and expects it to print this.
expect_release() {
  stet release
  printed=$(out/main)
  if [ "$printed" != "$1" ]; then
    printf 'expected:\n%s\nprinted:\n%s\n' "$1" "$printed"
    exit 1
  fi
}

# Prints README.md's first block in this language.
first_block() {
  awk -v fence="\`\`\`$1" 'inside && /^```/ { exit } inside; $0 == fence { inside = 1 }' \
    "$package/README.md"
}

first_block stet > src/main.stet
expect_release "$(first_block text)"
