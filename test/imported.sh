#!/bin/sh
# Adds the package to a new program, and runs and proves the README's examples there. Each `proved
# require` of the package is proved again in that program, where one that rests on the claims about
# similarity fails, though it passes here. So helpers say `claim if condition { … }` instead.
set -eu
package=$PWD
scratch=$(mktemp -d)
trap 'rm -rf "$scratch"' EXIT

# Prints the README's code block in this language with this number, counting from 1.
block() {
  awk -v opening='```'"$1" -v wanted="$2" '
    /^```/ { inside = $0 == opening && ++seen == wanted; next }
    inside' "$package/README.md"
}

cd "$scratch"
stet new reader tool empty
cd reader
stet add "$package" local/lexrank
examples=$(grep -c '^```stet$' "$package/README.md")
for number in $(seq "$examples"); do
  block stet "$number" > src/main.stet
  stet run src/main.stet > "$scratch/printed"
  block text "$number" | diff - "$scratch/printed"
  stet prove --thorough
done
