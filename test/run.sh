#!/bin/sh
# Runs the built program, $PROGRAM, on policies of realistic sizes. It starts in an empty folder.
# The helpers and the policies come first, and then the checks of each command.
set -eu
export LC_ALL=C

expect_equal() {
  [ "$1" = "$2" ] || { echo "expected '$2', but got '$1'"; exit 1; }
}

expect_between() {
  [ "$1" -le "$2" ] && [ "$2" -le "$3" ] || { echo "expected $1 to $3, but got $2"; exit 1; }
}

# Runs the program for at most this many seconds. Each such run takes a small part of that.
within() {
  seconds=$1
  shift
  timeout "$seconds" "$PROGRAM" "$@"
}

# Prints this many copies of a digit.
digits() {
  printf "%0$1d" 0 | tr 0 "$2"
}

# Prints a policy that has the four usual classes, and then each argument as a line.
four_classes() {
  printf '%s\n' 'class lower a-z' 'class upper A-Z' 'class digit 0-9' 'class symbol !-/ :-@ [-` {-~'
  printf '%s\n' "$@"
}

# Prints a rule once for each of those classes.
for_each_class() {
  printf "$1 %s\n" lower upper digit symbol
}

# Prints the rules of examples/office.policy, with this max-length.
office() {
  cat <<'END'
class lower a-z
class upper A-Z
class digit 0-9
class non-letter !-@ [-` {-~
min-length 8
at-least 1 lower
at-least 1 upper
at-least 1 digit
at-least 1 non-letter
max-repeat 2
ban 1234
ban-any-case password
ban-any-case qwerty
END
  echo "max-length $1"
}

# Prints a policy of a realistic size, with each argument as a further line.
realistic() {
  four_classes 'max-length 128' 'max-repeat 2'
  printf 'ban-any-case %s\n' password qwerty letmein welcome dragon monkey admin iloveyou sunshine \
    football
  printf '%s\n' "$@"
}

# ---- Policies

office 10 > office-10
office 1500 > office-1500
office 10000 > office-10000
{ office 64; seq -f 'ban-any-case x%gq' 100 199; } > many-bans
{ office 64; printf 'at-most 32 %s\n' lower upper digit non-letter; } > office-at-most-32

printf '%s\n' 'class printable !-~' 'class digit 0-9' 'min-length 12' 'max-length 12' \
  'at-least 1 digit' > one-digit
printf '%s\n' 'class digit 0-9' 'max-length 10000' > digits-10000

realistic 'at-least-classes 3 lower upper digit symbol' 'starts-with lower upper' \
  'ends-with lower upper' > choice
realistic 'if-shorter-than 12 at-least 1 symbol' 'if-shorter-than 16 at-least 1 digit' \
  'if-shorter-than 20 at-least-classes 2 lower upper' > tiers
{
  sed 's/^starts-with/if-shorter-than 1000000000 &/' choice
  for_each_class 'at-most 1000000000'
} > huge-numbers

four_classes 'max-length 10000' > plain-10000
{ cat plain-10000; for_each_class 'if-shorter-than 30 at-least 5'; } > short-minimums
{ cat plain-10000; for_each_class 'at-most 5000'; } > at-most-5000

four_classes 'min-length 8' 'max-length 4096' > plain-4096
{ cat plain-4096; for_each_class 'if-shorter-than 20 at-most 12'; } > short-limits
{ four_classes 'min-length 8' 'max-length 100'; for_each_class 'at-most 50'; } > at-most-50

four_classes 'min-length 8' 'max-length 64' 'class han \u{4E00}-\u{9FFF}' > han
{ cat han; printf '%s\n' 'at-least 1 digit' 'max-repeat 2'; } > han-rules

# ---- count

# This is 94^12 - 84^12.
expect_equal "$("$PROGRAM" count one-digit)" 352510007796977240903680

# A separate program, which tracked every character by itself, gave this total.
expect_equal "$("$PROGRAM" count office-10)" 33318165854518087076

# It works at the greatest length that's allowed.
expect_equal "$("$PROGRAM" count digits-10000)" "$(digits 10001 1)"
expect_equal "$("$PROGRAM" count digits-10000 --length 10000)" "1$(digits 10000 0)"

# Numbers that are too large to matter change nothing, and take no time.
expect_equal "$(within 5 count huge-numbers)" "$("$PROGRAM" count choice)"

# Rules for short passwords add little to the greatest length. Counting what they owe at every
# length would take minutes.
within 30 count short-minimums > total
expect_equal "$(cut -c 1-19000 total)" "$("$PROGRAM" count plain-10000 | cut -c 1-19000)"
expect_equal "$("$PROGRAM" count short-limits --length 4096)" \
  "$("$PROGRAM" count plain-4096 --length 4096)"

# `--length` pays for no longer passwords, and for none if the length is too great.
expect_equal "$(within 5 count office-10000 --length 8)" 2965993125115544
expect_equal "$(within 5 count office-10000 --length 10001)" 0
expect_equal "$(within 5 count office-10000 --length 72057594037927936)" 0

# Nor does it pay for a limit that only longer passwords could exceed.
expect_equal "$(within 5 count at-most-5000 --length 4)" $((94 * 94 * 94 * 94))

# ---- report

# Of these 109 rules, two are redundant: a digit is a non-letter, and max-repeat already bars 111.
"$PROGRAM" report many-bans > report
redundant=$(sed -n 's/^ *[0-9]*  \(.*[^ ]\)   *redundant .*/\1/p' report | tr '\n' ';')
expect_equal "$redundant" "at-least 1 non-letter;ban-any-case x111q;"

# Its total is the one that `count` prints.
for policy in choice tiers; do
  within 5 count $policy > total
  within 30 report $policy > report
  expect_equal "$(sed -n '2s/[^ ]* \([^ ]*\) .*/\1/p' report | tr -d ,)" "$(cat total)"
done

# It works at the greatest length that's allowed, and a huge `--length` doesn't slow it.
expect_equal "$("$PROGRAM" report digits-10000 | grep -c '^ *[0-9]')" 10001
"$PROGRAM" report digits-10000 --length 10000 > report
expect_equal "$(sed -n 2p report | tr -d ,)" \
  "Passwords of length 10000: 1$(digits 10000 0) (33219.28 bits)"
within 30 report tiers --length 72057594037927936 > report
expect_equal "$(sed -n 2p report)" "Passwords of length 72057594037927936: 0"

# ---- generate

# With the system's own random bytes, each length and each range of characters gets its share. Of
# the passwords, 0.95% have 9 characters, and 27% have a small letter in a given place. Each limit
# is at least six standard deviations away.
"$PROGRAM" generate office-10 -n 20000 > passwords
expect_between 105 "$(grep -cx '.\{9\}' passwords)" 280
expect_equal "$(sort -u passwords | wc -l)" 20000
for place in 1 2 3 4 5 6 7 8; do
  expect_equal "$(cut -c "$place" passwords | sort -u | wc -l)" 94
  expect_between 4950 "$(cut -c "$place" passwords | grep -c '[a-z]')" 5800
done

# grep is the judge of what's generated. Short passwords are the likeliest to break a minimum.
"$PROGRAM" generate many-bans -n 5000 --length 8 > passwords
"$PROGRAM" generate many-bans -n 1000 >> passwords
valid=$(grep -x '[!-~]\{8,64\}' passwords | grep '[a-z]' | grep '[A-Z]' | grep '[0-9]' \
  | grep -v -e '\(.\)\1\1' -e 1234 | grep -c -i -v -e password -e qwerty -e 'x1[0-9][0-9]q')
expect_equal "$valid" 6000

# Two runs share no seed.
password=$("$PROGRAM" generate many-bans)
if grep -qxF -- "$password" passwords; then echo "a password was generated twice"; exit 1; fi

# Each password has a letter first and last, and three of the four classes.
"$PROGRAM" generate choice -n 2000 --length 4 > passwords
valid=$(grep -x '[a-zA-Z]..[a-zA-Z]' passwords \
  | awk '(/[a-z]/) + (/[A-Z]/) + (/[0-9]/) + (/[^a-zA-Z0-9]/) >= 3' | wc -l)
expect_equal "$valid" 2000

# A digit is needed at 15 characters. At 16 about a sixth of the passwords have none.
expect_equal "$("$PROGRAM" generate tiers -n 2000 --length 15 | grep -c '[0-9]')" 2000
expect_between 1560 "$("$PROGRAM" generate tiers -n 2000 --length 16 | grep -c '[0-9]')" 1780

# It works at the greatest length that's allowed, and refuses a greater one at once.
expect_equal "$("$PROGRAM" generate digits-10000 --length 10000 | grep -x '[0-9]*' | wc -c)" 10001
expect_equal "$(within 5 generate office-10000 --length 10001 2> /dev/null || echo $?)" 1

# Limits on short passwords add little to those of one great length. With a row for each of their
# states in every layer, this would take minutes.
expect_equal "$(within 30 generate short-limits --length 4096 -n 200 | grep -cx '[!-~]*')" 200

# ---- password and number

# Standard input may be a pipe or a file. One that can't be read isn't taken for empty.
password=$("$PROGRAM" generate many-bans)
number=$(printf '%s\n' "$password" | "$PROGRAM" number many-bans)
expect_equal "$("$PROGRAM" password many-bans "$number")" "$password"
printf '%s\n' "$password" > input
expect_equal "$("$PROGRAM" number many-bans < input)" "$number"
expect_equal "$("$PROGRAM" number many-bans < . 2> /dev/null || echo "exit $?")" "exit 2"

# Both work at the greatest length that's allowed, where the last password is all nines.
password=$(digits 10000 9)
number=$(digits 10000 1)0
expect_equal "$("$PROGRAM" password digits-10000 "$number")" "$password"
expect_equal "$(echo "$password" | "$PROGRAM" number digits-10000)" "$number"

# At this length the layers of counts don't all fit, so some are dropped and counted again. The
# checksum is of the password that this number has when every layer is kept.
number=1$(digits 2959 0)
"$PROGRAM" password office-1500 "$number" > input
expect_equal "$(cksum < input)" "1708953618 1501"
expect_equal "$("$PROGRAM" number office-1500 < input)" "$number"

# A short password is quick to look up, however long the others may be. Each takes a few
# milliseconds, and counting every length would take minutes.
expect_equal "$(within 5 password office-10000 1000000)" '!!"!1RDo'
expect_equal "$(echo '!!"!1RDo' | within 5 number office-10000)" 1000000

# A short lookup doesn't pay for limits that only long passwords can exceed, and nor does refusing a
# line. With those limits, each would take gigabytes.
expect_equal "$(echo 'Abcdef1!' | within 2 number at-most-50)" 2120459501948804
expect_equal "$(echo short | within 2 number at-most-50 2> /dev/null)" \
  "invalid: it breaks min-length 8 (line 5)"
password=$(digits 50 0)
number=$(echo "$password" | within 2 number at-most-50)
expect_equal "$(within 2 password at-most-50 "$number")" "$password"
expect_equal "$(within 2 password office-at-most-32 0)" '!!"!!0Aa'

# ---- Looking up what generate prints

# A password's number leads back to it.
for policy in choice tiers; do
  within 5 generate $policy > input
  number=$("$PROGRAM" number $policy < input)
  expect_equal "$("$PROGRAM" password $policy "$number")" "$(cat input)"
done

# Passwords are valid even if some layers had to be dropped.
"$PROGRAM" generate office-1500 -n 2 > passwords
expect_equal "$("$PROGRAM" number office-1500 < passwords | grep -cx '[0-9]*')" 2

# A large alphabet adds little to each password. Going through it a character at a time would take
# minutes.
for policy in han han-rules; do
  within 20 generate $policy -n 10000 > passwords
  expect_equal "$(within 20 number $policy < passwords | sort -u | grep -cx '[0-9]*')" 10000
done

# Limits on short passwords add little to long ones, even if no length is asked for.
within 30 generate short-limits -n 200 > passwords
expect_equal "$(within 30 number short-limits < passwords | sort -u | grep -cx '[0-9]*')" 200
