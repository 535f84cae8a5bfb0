#!/bin/sh
# Widens a ledger's saved fields in a project of its own, as README.md says to. Only there does Stet
# compare the new type with the one that was recorded.
set -eu

package=$PWD
project=$(mktemp -d)
trap 'rm -rf "$project"' EXIT

cp package.stet "$project"
cd "$project"
mkdir src

cp "$package/test/callers/old_ledger.stet" src/main.stet
stet accept
stet run src/main.stet

stet add "$package" local/bigint
sed 's|^import bigint|import local/bigint|' "$package/test/callers/new_ledger.stet" > src/main.stet
stet accept
stet needs src/main.stet --fix
stet release src/main.stet --no-tests

out/main > printed
diff - printed <<'END'
12 {"12":5}
12 {"12":5}
-9223372036854775808 {"12":5}
-9223372036854775808 {"12":5}
END
