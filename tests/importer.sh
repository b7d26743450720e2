# For a script that starts at the project's top to read with `.`. It moves to a new program that has
# added the package, which is removed on exit, and leaves the package's folder in $package.

package=$PWD
project=$(mktemp -d)
trap 'rm -rf "$project"' EXIT
cd "$project"
stet new . tool empty
stet add "$package" observatory/skymask
