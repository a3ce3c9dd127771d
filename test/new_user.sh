# Starts an empty project that has added the package, as a user would, and goes into it. It's
# removed when the script ends. Scripts read this with `.`, and it has no #! so it isn't run as one.

package=$PWD
scratch=$(mktemp -d)
trap 'rm -rf "$scratch"' EXIT

cd "$scratch"
stet new user tool empty
cd user
stet add "$package" local/radix
