# The scripts that test an importer read this in first. It makes an empty program that has added the
# package, goes to its folder, and removes that at the end. $package is the package's folder.

package=$PWD
work=$(mktemp -d)
trap 'rm -rf "$work"' EXIT

stet new "$work/user" tool empty
cd "$work/user"
stet add "$package" local/regions
