#!/bin/sh
# Runs the built program, $PROGRAM, on a policy of a realistic size. It starts in an empty folder.
set -eu

expect_equal() {
  [ "$1" = "$2" ] || { echo "expected '$2', but got '$1'"; exit 1; }
}

cat > policy <<'END'
class printable !-~
class digit 0-9
min-length 12
max-length 12
at-least 1 digit
END

# This is 94^12 - 84^12.
expect_equal "$("$PROGRAM" count policy)" 352510007796977240903680
