#!/bin/sh
# Follows README.md's steps for using the library from another project, exactly as they're shown.
set -eu
REBATES=$(cd "$(dirname "$0")/.." && pwd)

# Prints README.md's block of code in the language $1.
block() { sed -n "/^\`\`\`$1\$/,/^\`\`\`\$/p" "$REBATES/README.md" | sed '1d;$d'; }

eval "$(block sh)"
block stet > src/main.stet
stet run > printed
block text | diff - printed

# The tests that use every part of the library's input and output have to pass here too.
cp -R "$REBATES/example" .
sed 's|^import rebates|import league/rebates|' "$REBATES/src/caller.tests" > src/caller.tests
stet test src/caller.tests
