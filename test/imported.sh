#!/bin/sh
# Adds the package to a new program, and runs and proves the README's example there. Each `proved
# require` of the package is proved again in that program, where one that rests on the claims about
# similarity fails, though it passes here. So helpers say `claim if condition { … }` instead.
set -eu
package=$PWD
scratch=$(mktemp -d)
trap 'rm -rf "$scratch"' EXIT

# Prints the README's code block in this language.
block() { sed -n "/^\`\`\`$1\$/,/^\`\`\`\$/p" "$package/README.md" | grep -v '^```'; }

cd "$scratch"
stet new reader tool empty
cd reader
stet add "$package" local/lexrank
block stet > src/main.stet
stet run src/main.stet > "$scratch/printed"
block text | diff - "$scratch/printed"
stet prove --thorough
