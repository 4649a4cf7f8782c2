#!/bin/sh
# Runs test/largest.py on the largest account that the quotas allow, which can take two minutes.
set -e
top=$(cd "$(dirname "$0")/.." && pwd)
cd "$top"
stet build

folder=$(mktemp -d)
trap 'rm -r "$folder"' EXIT
cd "$folder"
PROGRAM="$top/tmp/main" PORT="${PORT:-7400}" python3 "$top/test/largest.py" 2
