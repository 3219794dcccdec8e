#!/bin/sh
# A caller's release proves the package's claims again, and `stet add` leaves proofs/ behind. So
# each claim has to be proved from nothing. The short search leaves a margin for the caller's code.
set -eu

package=$(cd "$(dirname "$0")/.." && pwd)
scratch=$(mktemp -d)
trap 'rm -rf "$scratch"' EXIT

mkdir "$scratch/fieldfit"
cd "$scratch/fieldfit"
cp -R "$package"/*.stet "$package/internal" "$package/demo" .
STET_CACHE="$scratch/cache" stet prove --time-limit none
