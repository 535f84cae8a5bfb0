#!/bin/sh
# Widens a ledger's saved fields in a project of its own, as README.md says to. Only there does Stet
# compare the new type with the one that was recorded.
set -eu
. test/callers/project.sh

use_caller old_ledger
stet accept
stet run src/main.stet

add_package
use_caller new_ledger
stet accept
stet needs src/main.stet --fix
stet release src/main.stet --no-tests

out/main > printed
diff - printed <<'END'
12 {"12":5}
12 {"12":5}
-9223372036854775808 {"12":5}
-9223372036854775808 {"12":5}
END
