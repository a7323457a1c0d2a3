#!/bin/sh
# Adds the library to a new project, as README.md says to, and runs README.md's example there.
set -eu

project=$(cd "$(dirname "$0")/.." && pwd)

stet new caller tool empty
cd caller
stet add "$project" rail/fares
cp "$project/examples/city.json" src/
sed -n '/^```stet$/,/^```$/p' "$project/README.md" | grep -v '^```' > src/main.stet

stet build src/main.stet --dev -o example
test "$(./example)" = "Coast 290
Metro 170
460"
