# A script sources this to move into an empty project that has added this package, and which is
# removed when the script ends. `package` is then this package's folder.

package=$PWD
project=$(mktemp -d)
trap 'rm -r "$project"' EXIT
cd "$project"
mkdir src
cp "$package/package.stet" .
stet add "$package" storage/admission > /dev/null
