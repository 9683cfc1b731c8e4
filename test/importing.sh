#!/bin/sh
# Adds this package to a new project as README.md says, and releases programs that import it. A
# user's release proves the core's `proved require` lines again, and can fail where ours passes.
set -eu

package=$PWD
scratch=$(mktemp -d)
trap 'rm -rf "$scratch"' EXIT

stet new "$scratch/user" tool empty > /dev/null
cd "$scratch/user"
stet add "$package" local/egraph > /dev/null

# Releases the program on standard input, and checks that it prints this.
expect_output() {
  cat > src/main.stet
  stet release
  printed=$(out/main)
  [ "$printed" = "$1" ] || { echo "it printed '$printed' and not '$1'"; exit 1; }
}

sed -n '/^```stet$/,/^```$/{/^```/!p;}' "$package/README.md" | expect_output "removed 2 nodes, cost 3"
