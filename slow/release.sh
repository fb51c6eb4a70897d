#!/bin/sh
# Releases a program that adds this package as README.md says. That proves the package's claims
# again, knowing std and `unicode` only by theirs, so it can fail where `stet prove` passes here.
# Run it from the package's folder. It takes some minutes.
set -eu

package=$PWD
work=$(mktemp -d)
trap 'rm -rf "$work"' EXIT

stet new "$work/app" tool
cd "$work/app"
rm -r src/* test
awk 'is_code && /^```$/ { exit } is_code { print } /^```stet$/ { is_code = 1 }' \
  "$package/README.md" >src/main.stet
stet add "$package" local/windowfind
stet release --fresh  # A user has none of the proofs that this machine has cached.
test "$(out/main)" = 'Field notes: A grey [her]on stood in the [weir].'

sed 's|^import windowfind|import local/windowfind|' "$package/slow/every_call.stet" >src/main.stet
stet release
test "$(out/main | grep -cFx 'Field notes: A <grey> <her>on stood in the weir.')" = 2
