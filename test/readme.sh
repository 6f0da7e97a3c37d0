#!/bin/sh
# Runs README.md's first example in a project that adds this package, as a newcomer would.
. test/common.sh

# Prints README.md's first block of this kind.
first_block() { sed -n '/^```'"$1"'$/,/^```$/ { /^```$/q; /^```/!p; }' README.md; }

package=$PWD
mkdir "$out/user"
cp package.stet "$out/user"
first_block stet > "$out/user/main.stet"
first_block text > "$out/expected"

cd "$out/user"
stet add "$package" local/durable
build main.stet
expect_output "$program" < "$out/expected"
