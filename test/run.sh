#!/bin/sh
# Runs the built program, $PROGRAM, on policies of realistic sizes. It starts in an empty folder.
set -eu

expect_equal() {
  [ "$1" = "$2" ] || { echo "expected '$2', but got '$1'"; exit 1; }
}

expect_between() {
  [ "$1" -le "$2" ] && [ "$2" -le "$3" ] || { echo "expected $1 to $3, but got $2"; exit 1; }
}

cat > one-digit <<'END'
class printable !-~
class digit 0-9
min-length 12
max-length 12
at-least 1 digit
END

# This is 94^12 - 84^12.
expect_equal "$("$PROGRAM" count one-digit)" 352510007796977240903680

cat > rules <<'END'
class lower a-z
class upper A-Z
class digit 0-9
class non-letter !-@ [-` {-~
min-length 8
at-least 1 lower
at-least 1 upper
at-least 1 digit
at-least 1 non-letter
max-repeat 2
ban 1234
ban-any-case password
ban-any-case qwerty
END

# A separate program, which tracked every character by itself, gave this total.
{ cat rules; echo "max-length 10"; } > office
expect_equal "$("$PROGRAM" count office)" 33318165854518087076

# With the system's own random bytes, each length and each range of characters gets its share. Of
# the passwords, 0.95% have 9 characters, and 27% have a small letter in a given place. Each limit
# is at least six standard deviations away.
export LC_ALL=C
"$PROGRAM" generate office -n 20000 > passwords
expect_between 105 "$(grep -cx '.\{9\}' passwords)" 280
expect_equal "$(sort -u passwords | wc -l)" 20000
for place in 1 2 3 4 5 6 7 8; do
  expect_equal "$(cut -c "$place" passwords | sort -u | wc -l)" 94
  expect_between 4950 "$(cut -c "$place" passwords | grep -c '[a-z]')" 5800
done

# Of these 109 rules, two are redundant: a digit is a non-letter, and max-repeat already bars 111.
{ cat rules; echo "max-length 64"; seq -f 'ban-any-case x%gq' 100 199; } > large
"$PROGRAM" report large > report
redundant=$(sed -n 's/^ *[0-9]*  \(.*[^ ]\)   *redundant .*/\1/p' report | tr '\n' ';')
expect_equal "$redundant" "at-least 1 non-letter;ban-any-case x111q;"

# grep is the judge of what's generated. Short passwords are the likeliest to break a minimum.
"$PROGRAM" generate large -n 5000 --length 8 > passwords
"$PROGRAM" generate large -n 1000 >> passwords
valid=$(grep -x '[!-~]\{8,64\}' passwords | grep '[a-z]' | grep '[A-Z]' | grep '[0-9]' \
  | grep -v -e '\(.\)\1\1' -e 1234 | grep -c -i -v -e password -e qwerty -e 'x1[0-9][0-9]q')
expect_equal "$valid" 6000

# Two runs share no seed, and a password's number leads back to it.
password=$("$PROGRAM" generate large)
if grep -qxF -- "$password" passwords; then echo "a password was generated twice"; exit 1; fi
number=$(printf '%s\n' "$password" | "$PROGRAM" number large)
expect_equal "$("$PROGRAM" password large "$number")" "$password"

# Standard input may be a file as well as a pipe. One that can't be read isn't taken for empty.
printf '%s\n' "$password" > input
expect_equal "$("$PROGRAM" number large < input)" "$number"
expect_equal "$("$PROGRAM" number large < . 2> /dev/null || echo "exit $?")" "exit 2"

# Every command works at the greatest length that's allowed. The total is 10,001 ones, and the last
# password is all nines.
printf 'class digit 0-9\nmax-length 10000\n' > longest
expect_equal "$("$PROGRAM" count longest)" "$(printf '%010001d' 0 | tr 0 1)"
expect_equal "$("$PROGRAM" report longest | grep -c '^ *[0-9]')" 10001
expect_equal "$("$PROGRAM" generate longest --length 10000 | grep -x '[0-9]*' | wc -c)" 10001
password=$(printf '%010000d' 0 | tr 0 9)
number=$(printf '%010000d' 0 | tr 0 1)0
expect_equal "$("$PROGRAM" password longest "$number")" "$password"
expect_equal "$(echo "$password" | "$PROGRAM" number longest)" "$number"

# A short password is quick to look up, however long the others may be. So is a length that's too
# great. Each takes a few milliseconds, and counting every length would take minutes.
{ cat rules; echo "max-length 10000"; } > roomy
expect_equal "$(timeout 5 "$PROGRAM" password roomy 1000000)" '!!"!1RDo'
expect_equal "$(echo '!!"!1RDo' | timeout 5 "$PROGRAM" number roomy)" 1000000
expect_equal "$(timeout 5 "$PROGRAM" generate roomy --length 10001 2> /dev/null || echo $?)" 1

# At this length the layers of counts don't all fit, so some are dropped and counted again. The
# checksum is of the password that this number has when every layer is kept.
{ cat rules; echo "max-length 1500"; } > tight
number=1$(printf '%02959d' 0)
"$PROGRAM" password tight "$number" > input
expect_equal "$(cksum < input)" "1708953618 1501"
expect_equal "$("$PROGRAM" number tight < input)" "$number"
expect_equal "$("$PROGRAM" generate tight -n 2 | "$PROGRAM" number tight | grep -cx '[0-9]*')" 2

# Rules on the mix of characters, at the size of a real policy.
cat > common <<'END'
class lower a-z
class upper A-Z
class digit 0-9
class symbol !-/ :-@ [-` {-~
max-length 128
max-repeat 2
END
printf 'ban-any-case %s\n' password qwerty letmein welcome dragon monkey admin iloveyou sunshine \
  football >> common

cat common - > choice <<'END'
at-least-classes 3 lower upper digit symbol
starts-with lower upper
ends-with lower upper
END

cat common - > tiers <<'END'
if-shorter-than 12 at-least 1 symbol
if-shorter-than 16 at-least 1 digit
if-shorter-than 20 at-least-classes 2 lower upper
END

for policy in choice tiers; do
  timeout 5 "$PROGRAM" count $policy > total
  timeout 30 "$PROGRAM" report $policy > report
  expect_equal "$(sed -n '2s/[^ ]* \([^ ]*\) .*/\1/p' report | tr -d ,)" "$(cat total)"
  timeout 5 "$PROGRAM" generate $policy > input
  expect_equal "$("$PROGRAM" password $policy "$("$PROGRAM" number $policy < input)")" "$(cat input)"
done

"$PROGRAM" generate choice -n 2000 --length 4 > passwords
valid=$(grep -x '[a-zA-Z]..[a-zA-Z]' passwords \
  | awk '(/[a-z]/) + (/[A-Z]/) + (/[0-9]/) + (/[^a-zA-Z0-9]/) >= 3' | wc -l)
expect_equal "$valid" 2000

# A digit is needed at 15 characters. At 16 about a sixth of the passwords have none.
expect_equal "$("$PROGRAM" generate tiers -n 2000 --length 15 | grep -c '[0-9]')" 2000
expect_between 1560 "$("$PROGRAM" generate tiers -n 2000 --length 16 | grep -c '[0-9]')" 1780

# Numbers that are too large to matter change nothing, and take no time.
printf 'at-most 1000000000 %s\n' lower upper digit symbol | cat choice - \
  | sed 's/^starts-with/if-shorter-than 1000000000 &/' > huge
expect_equal "$(timeout 5 "$PROGRAM" count huge)" "$("$PROGRAM" count choice)"

# Rules for short passwords add little to the greatest length. Counting what they owe at every
# length would take minutes.
{ head -4 common; echo "max-length 10000"; } > plain
printf 'if-shorter-than 30 at-least 5 %s\n' lower upper digit symbol | cat plain - > short-rules
timeout 30 "$PROGRAM" count short-rules > total
expect_equal "$(cut -c 1-19000 total)" "$("$PROGRAM" count plain | cut -c 1-19000)"

# `count --length` pays for no longer passwords, and for none if the length is too great.
expect_equal "$(timeout 5 "$PROGRAM" count roomy --length 8)" 2965993125115544
expect_equal "$(timeout 5 "$PROGRAM" count roomy --length 10001)" 0
expect_equal "$(timeout 5 "$PROGRAM" count roomy --length 72057594037927936)" 0

# Nor does it pay for a limit that only longer passwords could exceed.
printf 'at-most 5000 %s\n' lower upper digit symbol | cat plain - > loose
expect_equal "$(timeout 5 "$PROGRAM" count loose --length 4)" $((94 * 94 * 94 * 94))

# Both commands work at the greatest length, and a huge one doesn't slow the report.
number=1$(printf '%010000d' 0)
expect_equal "$("$PROGRAM" count longest --length 10000)" "$number"
"$PROGRAM" report longest --length 10000 > report
expect_equal "$(sed -n 2p report | tr -d ,)" "Passwords of length 10000: $number (33219.28 bits)"
timeout 30 "$PROGRAM" report tiers --length 72057594037927936 > report
expect_equal "$(sed -n 2p report)" "Passwords of length 72057594037927936: 0"

# Runs the program for at most this many seconds. Each such run takes a small part of that.
within() {
  seconds=$1
  shift
  timeout "$seconds" "$PROGRAM" "$@"
}

# A short lookup doesn't pay for limits that only long passwords can exceed, and nor does refusing a
# line. With those limits, each would take gigabytes.
{ head -4 common; echo "min-length 8"; } > four
{ cat four; echo "max-length 100"; printf 'at-most 50 %s\n' lower upper digit symbol; } > halves
expect_equal "$(echo 'Abcdef1!' | within 2 number halves)" 2120459501948804
expect_equal "$(echo short | within 2 number halves 2> /dev/null)" \
  "invalid: it breaks min-length 8 (line 5)"
password=$(printf '%050d' 0)
expect_equal "$(within 2 password halves "$(echo "$password" | within 2 number halves)")" "$password"
{ cat rules; echo "max-length 64"; printf 'at-most 32 %s\n' lower upper digit non-letter; } > halves
expect_equal "$(within 2 password halves 0)" '!!"!!0Aa'

# A large alphabet adds little to each password. Going through it a character at a time would take
# minutes.
{ cat four; echo "max-length 64"; printf '%s\n' 'class han \u{4E00}-\u{9FFF}'; } > han
printf 'at-least 1 digit\nmax-repeat 2\n' | cat han - > han-rules
for policy in han han-rules; do
  within 20 generate $policy -n 10000 > passwords
  expect_equal "$(within 20 number $policy < passwords | sort -u | grep -cx '[0-9]*')" 10000
done

# Limits on short passwords add little to long ones, whether or not a length is asked for. With a row
# for each of their states in every layer, each of these would take minutes.
{ cat four; echo "max-length 4096"; } > long
printf 'if-shorter-than 20 at-most 12 %s\n' lower upper digit symbol | cat long - > short-limits
expect_equal "$(within 30 generate short-limits --length 4096 -n 200 | grep -cx '[!-~]*')" 200
within 30 generate short-limits -n 200 > passwords
expect_equal "$(within 30 number short-limits < passwords | sort -u | grep -cx '[0-9]*')" 200
expect_equal "$("$PROGRAM" count short-limits --length 4096)" "$("$PROGRAM" count long --length 4096)"
