#!/bin/sh
# Checks that a user's own claims can rest on the package's, by releasing proved.stet from a new
# project. It's apart from importing.sh so that neither takes a minute.
set -eu

package=$PWD
scratch=$(mktemp -d)
trap 'rm -rf "$scratch"' EXIT

stet new "$scratch/user" tool empty > /dev/null
cd "$scratch/user"
stet add "$package" local/egraph > /dev/null

sed 's|^import \./egraph|import local/egraph|' "$package/proved.stet" > src/main.stet
printf '\nfn main() {}\n' >> src/main.stet
stet release
printed=$(out/main)
[ -z "$printed" ] || { echo "it printed '$printed'"; exit 1; }
