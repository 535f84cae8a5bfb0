# The scripts in test/ source this, from the package's folder. It leaves them in a new, empty
# project, which is removed when they end.
package=$PWD
project=$(mktemp -d)
trap 'rm -rf "$project"' EXIT

cp package.stet "$project"
cd "$project"
mkdir src

add_package() {
  stet add "$package" local/bigint
}

# Makes test/callers/$1.stet the project's program, with the import that a user would write.
use_caller() {
  sed 's|^import bigint|import local/bigint|' "$package/test/callers/$1.stet" > src/main.stet
}
