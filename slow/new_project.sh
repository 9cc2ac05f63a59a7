#!/bin/sh
# Adds the package to a new project, as a user would. `stet add` proves the package in its own way,
# so it can fail where `stet prove` and `stet release` pass. That takes two minutes the first time.
set -e
package=$(cd "$(dirname "$0")/.." && pwd)
work=$(mktemp -d)
trap 'rm -rf "$work"' EXIT
stet new "$work/project" tool empty > /dev/null
cd "$work/project"

status=0
stet add "$package" piano/overtones > ../added 2>&1 || status=$?
if [ $status != 0 ] || ! grep -qx 'add: passed\.' ../added ||
  grep -qE 'error|NOT PROVED|NOT READY' ../added; then
  cat ../added >&2
  echo "adding the package wasn't clean, and ended with status $status" >&2
  exit 1
fi
