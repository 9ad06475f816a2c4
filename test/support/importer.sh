# Sourced by the scripts that try the package as an importer would. It makes an empty project, adds
# the package to it and goes there. The file `added` has what `stet add` printed.

package=$(mktemp -d)
importer=$(mktemp -d)
trap 'rm -rf "$package" "$importer"' EXIT

# The `must` lines are left out, since they'd make `stet add` repeat a minute of proofs.
mkdir "$package/proofs"
cp ./*.stet "$package"
cp proofs/*.stet "$package/proofs"
grep -v '^must ' palletprint.stet > "$package/palletprint.stet"

cd "$importer"
mkdir src
cp "$package/package.stet" .
stet add "$package" warehouse/palletprint > added 2>&1 || { cat added; exit 1; }
