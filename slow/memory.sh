#!/bin/sh
# Checks the answers for very long passwords, and that each takes less than 1.5 GB. This takes over
# a minute and needs GNU time, so run it by hand from the project's top: slow/memory.sh ./passcount
set -eu
export LC_ALL=C

program=$(realpath "$1")
office=$(realpath examples/office.policy)
folder=$(mktemp -d)
trap 'rm -r "$folder"' EXIT
cd "$folder"

# Takes the exit code to expect, and the program's arguments. Its output goes to the file `output`.
measure() {
  expected=$1
  shift
  env time -q -o usage -f '%x %e %M' "$program" "$@" > output 2> errors || true
  read -r code seconds kibibytes < usage
  megabytes=$((kibibytes * 1024 / 1000000))
  printf '%.40s: exit %s, %s s, %s MB\n' "$*" "$code" "$seconds" "$megabytes"
  [ "$code" = "$expected" ] && [ "$megabytes" -lt 1500 ]
}

sed 's/^max-length .*/max-length 4096/' "$office" > long
measure 0 generate long
grep -qx '[!-~]\{4000,4096\}' output
measure 1 password long "1$(printf '%09000d' 0)"

measure 0 generate long --length 4096
mv output password
[ "$(wc -c < password)" -eq 4097 ]
measure 0 number long < password
measure 0 password long "$(cat output)"
cmp output password

{ grep -v '^at-least' long; echo 'class symbol !-/ :-@ [-` {-~'; } > unmixed
cat unmixed - > choice <<'END'
at-least-classes 3 lower upper digit symbol
starts-with lower upper
ends-with lower upper
END
measure 0 generate choice
grep -qx '[a-zA-Z][!-~]\{4000,4094\}[a-zA-Z]' output

cat unmixed - > tiers <<'END'
if-shorter-than 12 at-least 1 symbol
if-shorter-than 16 at-least 1 digit
if-shorter-than 20 at-least-classes 2 lower upper
END
measure 0 generate tiers
grep -qx '[!-~]\{4000,4096\}' output

sed 's/^max-length .*/max-length 256/' "$office" > banning
awk 'BEGIN {
  srand(1)
  for (line = 0; line < 1000; line++) {
    printf "ban-any-case "
    for (letter = 0; letter < 6; letter++) printf "%c", 97 + int(rand() * 26)
    print ""
  }
}' >> banning
measure 0 generate banning
grep -qx '[!-~]\{240,256\}' output

echo passed
