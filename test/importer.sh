#!/bin/sh
# Adds the package to a new project, whose main is each of the README's examples in turn. That has
# to print what the README shows, and to pass a plain `stet prove`, which proves some of this
# package's claims again for the user's own type and without the files in proofs/found.
set -eu

package=$PWD
work=$(mktemp -d)
trap 'rm -rf "$work"' EXIT

# Prints one of the README's blocks, given its language and its number among those.
readme_block() {
  awk -v fence="\`\`\`$1" -v wanted="$2" '
    $0 == "```" { inside = 0 }
    inside { print }
    $0 == fence { inside = (++seen == wanted) }
  ' "$package/README.md"
}

stet new "$work/user" tool empty
cd "$work/user"
stet add "$package" local/converters

for example in 1 2 3; do
  readme_block stet "$example" > src/main.stet

  # Each example finds a fault, so it exits with 1.
  status=0
  stet run src/main.stet > "$work/printed" || status=$?
  test "$status" = 1
  { readme_block text "$example"; echo; } | diff - "$work/printed"

  stet prove
done
