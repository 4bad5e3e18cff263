#!/bin/sh
# Adds the library to a new project, as a tax office would, and runs README.md's example there.
set -eu

library=$(cd "$(dirname "$0")/.." && pwd)
stet new office tool empty > /dev/null
cd office
stet add "$library" tax/unwind

sed -n '/^```stet$/,/^```$/p' "$library/README.md" | grep -v '^```' > src/main.stet
stet needs src/main.stet --fix > /dev/null
printed=$(stet run)
[ "$printed" = "cancel 36.26" ] || { echo "expected 'cancel 36.26', but got: $printed"; exit 1; }
