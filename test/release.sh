#!/bin/sh
# Releases README.md's first example as a new program, and checks what it prints.
set -eu

package=$(cd "$(dirname "$0")/.." && pwd)
scratch=$(mktemp -d)
trap 'rm -rf "$scratch"' EXIT

# A caller's machine hasn't seen the package's proofs.
export STET_CACHE="$scratch/cache"

first_block() {
  awk -v fence="\`\`\`$1" 'inside && /^```/ { exit } inside; $0 == fence { inside = 1 }' \
    "$package/README.md"
}

stet new "$scratch/caller" tool > /dev/null
cd "$scratch/caller"
rm -r src/rules.stet src/main.tests test
stet add "$package" labels/fieldfit
first_block stet > src/main.stet
stet release

out/main > "$scratch/printed"
first_block text | diff - "$scratch/printed"
