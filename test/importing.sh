#!/bin/sh
# Adds this package to a new project as README.md says, and releases programs that import it. A
# user's release proves the core's `proved require` lines again, and can fail where ours passes.
set -eu

package=$PWD
scratch=$(mktemp -d)
trap 'rm -rf "$scratch"' EXIT

stet new "$scratch/user" tool empty > /dev/null
cd "$scratch/user"
stet add "$package" local/egraph > /dev/null

# Releases the program on standard input, and checks that it prints this.
expect_output() {
  sed -E 's|^import (\./)?egraph|import local/egraph|' > src/main.stet
  stet release
  printed=$(out/main)
  [ "$printed" = "$1" ] || { echo "it printed '$printed' and not '$1'"; exit 1; }
}

every_call=$package/tests/every_call.stet
for call in $(sed -n 's/^pub fn [A-Za-z]*\.\([a-z_]*\).*/\1/p' "$package"/*.stet); do
  grep -q "\.$call(" "$every_call" || { echo "every_call.stet doesn't call $call"; exit 1; }
done

expect_output "3 2 3
true true
same/1 loops, x/0: 1 1
1 true
saturated 1 true" < "$every_call"

# Prints README.md's first or second example.
example() {
  awk -v wanted="$1" '/^```/ { inside = $0 == "```stet" && ++seen == wanted; next } inside' \
    "$package/README.md"
}

example 1 | expect_output "removed 2 nodes, cost 3"
example 2 | expect_output "saturated in round 3, cost 3"
