#!/bin/sh
# Adds the package to a new project, whose main is the README's example. That has to print what the
# README shows, and to pass a plain `stet prove`, which proves some of this package's claims again
# for the user's own type and without the files in proofs/found.
set -eu

package=$PWD
work=$(mktemp -d)
trap 'rm -rf "$work"' EXIT

readme_block() { sed -n "/^\`\`\`$1\$/,/^\`\`\`\$/p" "$package/README.md" | sed '1d;$d'; }

stet new "$work/user" tool empty
cd "$work/user"
stet add "$package" local/converters
readme_block stet > src/main.stet

# The example finds a fault, so it exits with 1.
status=0
stet run src/main.stet > "$work/printed" || status=$?
test "$status" = 1
{ readme_block text; echo; } | diff - "$work/printed"

stet prove
