#!/bin/sh
# Adds the package to a new program that promises never to panic, and releases README.md's example.
# The program has to prove the package's claims again, which takes minutes, so this isn't in test/.
set -eu

package=$(cd "$(dirname "$0")/.." && pwd)
work=$(mktemp -d)
trap 'rm -rf "$work"' EXIT

stet new "$work/exchange" tool empty > /dev/null
cd "$work/exchange"
stet add "$package" exchange/callrouter

{
  printf 'must not panic\n\n'
  sed -n '/^```stet$/,/^```$/p' "$package/README.md" | grep -v '^```'
} > src/main.stet

stet release
test "$(out/main)" = "line 7"
