#!/bin/sh
# Follows README.md's steps for running the command, and for using the library from another project.
set -eu
REBATES=$(cd "$(dirname "$0")/.." && pwd)

# Prints the block of code in the language $2 from README.md's section $1.
block() {
  sed -n "/^## $1\$/,/^## /p" "$REBATES/README.md" | sed -n "/^\`\`\`$2\$/,/^\`\`\`\$/p" | sed '1d;$d'
}

# The program has just been built, so a link to it stands in for `stet build`.
(
  mkdir command && cd command
  stet() { test "$*" = build && mkdir tmp && ln -s "$PROGRAM" tmp/main; }
  cp -R "$REBATES/example" .
  eval "$(block 'Valuing a season' sh)" > printed
  test -s printed
  block 'Valuing a season' text | diff - printed
)

eval "$(block 'The library' sh)"
block 'The library' stet > src/main.stet
stet run > printed
block 'The library' text | diff - printed

# The tests that use every part of the library's input and output have to pass here too.
cp -R "$REBATES/example" .
sed 's|^import rebates|import league/rebates|' "$REBATES/src/caller.tests" > src/caller.tests
stet test src/caller.tests
