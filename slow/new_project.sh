#!/bin/sh
# Follows README.md in a new project: adds the package, and builds and runs each example there.
# `stet add` proves the package in its own way, so it can fail where `stet prove` and `stet release`
# pass. That takes two minutes the first time.
set -e
package=$(cd "$(dirname "$0")/.." && pwd)
work=$(mktemp -d)
trap 'rm -rf "$work"' EXIT
stet new "$work/project" tool empty > /dev/null
cd "$work/project"

name=$(sed -n 's|.*`stet add PATH/TO/THIS/FOLDER \([^`]*\)`.*|\1|p' "$package/README.md")
status=0
stet add "$package" "$name" > ../added 2>&1 || status=$?
if [ $status != 0 ] || ! grep -qx 'add: passed\.' ../added ||
  grep -qE 'error|NOT PROVED|NOT READY' ../added; then
  cat ../added >&2
  echo "adding the package wasn't clean, and ended with status $status" >&2
  exit 1
fi

# Each block of Stet is a program, and the block of text after it is what it prints.
awk '
  /^```stet$/ { file = "../example" (++count) ".stet"; next }
  /^```text$/ { file = "../example" count ".out"; next }
  /^```/ { file = "" }
  file { print > file }
' "$package/README.md"
for example in ../example*.stet; do
  cp "$example" src/main.stet
  stet check --quiet
  stet run > ../printed
  diff "${example%.stet}.out" ../printed
  stet build --quiet
  tmp/main > ../printed
  diff "${example%.stet}.out" ../printed
done
