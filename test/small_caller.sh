#!/bin/sh
# Builds the small caller and tests it. It runs in the package's folder.
set -eu

make --silent dist/realign

viaduct=hosts/cpp/viaduct.csv
limits="5500 300 200 0.02"
report=dist/report.txt
errors=dist/error.txt

# Names the check that follows. Whatever makes the script fail, that name is printed.
check() { current=$1; }
trap 'test $? = 0 || printf "failed: %s\n" "$current"' EXIT

# Takes what was found, and what was expected.
expect_same() {
  test "$1" = "$2" || { printf 'expected:\n%s\nfound:\n%s\n' "$2" "$1"; exit 1; }
}

# Takes the caller's arguments, and reads a survey that has to get a report.
realign() { dist/realign "$@" > $report; }

# Takes a line that the report has to have, with single spaces between its columns.
expect_line() {
  sed 's/^ *//; s/  */ /g' $report | grep -qxF "$1" || { echo "no line: $1"; exit 1; }
}

# Takes the report's last lines.
expect_ending() { expect_same "$(tail -n "$(echo "$1" | wc -l)" $report)" "$1"; }

# Takes an awk pattern for some of the report's lines, the fields to take from each, and what those
# have to be, all on one line.
expect_fields() { expect_same "$(awk "$1 { print $2 }" $report | paste -s -d ' ' -)" "$3"; }

expect_kinds() { expect_fields '/straight|arc|clothoid/' '$2' "$1"; }

# Takes the number of rows that a plain fit's table of points has to have.
expect_points() { expect_same "$(grep -c '^ *[0-9]* *[0-9]* *[0-9.]* *-*[0-9.][0-9.]*$' $report)" "$1"; }

# Takes a status, all that's printed on standard error, and a command that has to print nothing else.
expect_failure() {
  expected_status=$1 message=$2 status=0
  shift 2
  "$@" > $report 2> $errors || status=$?
  expect_same "status $status: $(cat $errors)" "status $expected_status: $message"
  test ! -s $report || { echo "there was a report beside: $message"; exit 1; }
}

# Takes the message and the caller's arguments, and reads a survey.
expect_error() {
  reason=$1
  shift
  expect_failure 1 "realign: $reason" dist/realign "$@"
}

# Takes the message, and a survey as a format for printf.
expect_refusal() { printf "$2" | expect_error "$1" $limits; }

## The report

check "the viaduct's elements are found, and its shifted piers are listed"
realign $limits < $viaduct
expect_kinds "straight clothoid arc clothoid straight"
expect_fields '/ needs /' '$2, $11' "27 left, 55 right, 56 right,"
expect_line "2 arc 1180.129 899.743 6999.7 right"
expect_line "27 1 864.000 16.9"
expect_line "Supports beyond their adjustment: 3"
expect_line "point 27 at 864.000 m needs 16.9 mm to the left, and has 10.0"
expect_ending "
Doubtful elements: 0"

check "in a mirror every side swaps, and each side has its own adjustment"
awk -F, '!/^#/ { print $1 ",-" $2 ",0.008,0.012" }' $viaduct | realign $limits
expect_line "2 arc 1180.129 899.743 6999.7 left"
expect_line "27 1 864.000 -16.9"
expect_line "point 27 at 864.000 m needs 16.9 mm to the right, and has 12.0"
expect_line "point 55 at 1760.000 m needs 25.5 mm to the left, and has 8.0"

check "transitions that are within 1% of their limit are reported as doubtful"
realign 5500 540 200 0.02 < $viaduct
expect_ending "
Doubtful elements: 2
element 1 from 639.937 m to 1180.129 m
element 3 from 2079.872 m to 2620.060 m"

check "where the survey stops doesn't get sound supports listed"
head -n 30 $viaduct | realign 5500 500 200 0.02
expect_kinds "straight clothoid"
expect_line "Supports beyond their adjustment: 0"

check "where the survey stops doesn't get a shifted pier sent the wrong way"
head -n 43 $viaduct | realign 7000 300 200 0.02
expect_fields '/ needs /' '$2, ($7 >= 15 && $7 <= 19), $11' "27 1 left,"

check "a report that can't be written is an error, since it may have lost its list of supports"
without_output() { "$@" >&-; }
expect_failure 1 "realign: the report couldn't be written" without_output dist/realign $limits < $viaduct

## Leaving points out, and steering

check "the viaduct's shifted piers, on lines 31, 59 and 60, can be left out"
sed '31s/$/,out/; 59s/$/,out/; 60s/$/, out/' $viaduct | realign $limits
expect_fields '$2 == "arc"' '$5' 7000.0
expect_ending "Supports beyond their adjustment: 3
point 27 at 864.000 m needs 17.3 mm to the left, and has 10.0
point 55 at 1760.000 m needs 26.2 mm to the right, and has 10.0
point 56 at 1792.000 m needs 14.7 mm to the right, and has 10.0

Doubtful elements: 0"

check "with a greatest shift, it steers"
realign $limits 0.02 < $viaduct
expect_line "point element chainage (m) offset right (mm) shift right (mm)"
expect_line "27 1 864.000 10.0 6.9"
expect_ending "Supports beyond their adjustment: 1
point 55 at 1760.000 m needs 21.4 mm to the right, and has 10.0

Supports spared: 2
point 27 at 864.000 m, where the line moved 6.9 mm to the right
point 56 at 1792.000 m, where the line moved 4.1 mm to the left

Doubtful elements: 0"

check "left-out points are steered like any others"
sed '31s/$/,out/; 59,60s/$/,out/' $viaduct | realign $limits 0.02
expect_fields '/ needs /' '$2, $7, $11' "55 21.4 right,"
expect_fields '/ moved /' '$2, $10, $14' "27 7.3 right 56 4.7 left"

check "a held point is listed like any other"
realign $limits 0.02 27 < $viaduct
expect_fields '/ needs /' '$2' "27 55"
expect_fields '/ moved /' '$2' 56

## The arguments

check "too few arguments get the usage"
usage="usage: realign MIN_RADIUS MIN_TRANSITION MIN_ARC_OR_STRAIGHT WANDER"
expect_failure 2 "$usage [MAX_SHIFT [HELD_POINT...]] < survey.csv" dist/realign 5500 300 200 < $viaduct

check "the limit on transitions and the wander each reach the library as themselves"
realign 5500 600 200 0.02 < $viaduct
expect_fields '$2 == "clothoid"' '$4' "600.000 600.000"
realign 5500 300 200 1000 < $viaduct
expect_same "$(grep -c 'straight\|arc\|clothoid' $report)" 1

check "a bad limit is an error"
printf '0,0,1,1\n5,5,1,1\n' | expect_error "each limit has to be finite and above zero" 0 300 200 0.02
expect_error "7km isn't a number" 7km 300 200 0.02 < /dev/null

check "a bad greatest shift is an error"
expect_error "each limit has to be finite and above zero" $limits 0 101 < $viaduct
expect_error "2cm isn't a number" $limits 2cm < $viaduct

for index in -1 2.5 +1 " 1" ""; do
  check "'$index' can't be read as a held index"
  expect_error "$index isn't a point's index" $limits 0.02 0 "$index" < $viaduct
done

for index in 101 9223372036854775808 18446744073709551616; do
  check "there's no point $index to hold"
  expect_error "each held index has to be that of a point" $limits 0.02 "$index" < $viaduct
done

## Reading the survey

check "blank lines and Windows line ends are allowed"
printf '0,0,1,1\r\n\r\n  \n32,0,1,1\r\n' | realign $limits
expect_line "1 0 32.000 0.0"

check "a point in a comment is skipped, and the later points' indexes fall by one"
sed '31s/^/#/' $viaduct | realign $limits
expect_points 100
expect_fields '/ needs /' '$2, $4' "54 1760.000 55 1792.000"

check "a # only begins a comment at the very start of a line"
sed '31s/^/ #/' $viaduct | expect_error "line 31 isn't north,east,left,right" $limits

check "the word 'out' may have spaces around it"
printf '0,0,1,1\n32,5,1,1 ,\t out \r\n64,0,1,1\n' | realign $limits
expect_line "1 0 32.000 5000.0"

for line in 5,5,1 '5,5,1,out\n9,9,1,1' '5,5,1,1 out\n9,9,1,1'; do
  check "'$line' doesn't begin with a point"
  expect_refusal "line 2 isn't north,east,left,right" "0,0,1,1\n$line\n"
done

for ending in ,in ,OUT ,out,out , ', ' ,out, ,,out ,outer ',o ut' ',out out'; do
  check "a point's line can't end with '$ending'"
  expect_refusal "line 2 isn't north,east,left,right,out" "0,0,1,1\n5,5,1,1$ending\n9,9,1,1\n"
done

check "the library's refusals of a survey are put into words"
expect_refusal "point 1 has a coordinate that isn't finite" '0,0,1,1\nnan,5,1,1\n'
expect_refusal "point 0 has an adjustment that isn't zero or more" '0,0,-1,1\n5,5,1,1\n'
expect_refusal "point 1 is where the line doubles back" '0,0,1,1\n64,0,1,1\n32,0,1,1\n'
expect_refusal "point 4 is an end point that's too far from the rest" \
  '0,0,1,1\n10,0,1,1\n20,0,1,1\n30,0,1,1\n81,0,1,1\n'
expect_refusal "it takes two different points to make a line" ''
expect_refusal "no line that keeps the limits was found along the points" '0,0,1,1\n1e300,0,1,1\n'

## Damaged surveys

# This pipe gives 47 points, and then an error.
check "a survey that can't be read to its end is an error"
rm -f dist/pipe
mkfifo dist/pipe
exec 3<> dist/pipe
rm dist/pipe
head -n 50 $viaduct >&3
dd iflag=nonblock count=0 status=none <&3
expect_error "the survey couldn't be read" $limits <&3
exec 3<&-

# Takes the line that the error has to name, and reads a survey that has a zero byte there.
expect_zero_byte() { expect_error "line $1 has a zero byte" $limits; }

check "a zero byte is an error between points, after one, and in a comment"
sed '58{N;N;s/\n/\x00/g}' $viaduct | expect_zero_byte 58
sed '58s/$/\x00/' $viaduct | expect_zero_byte 58
sed '3{N;s/\n/\x00/}' $viaduct | expect_zero_byte 3

# Whichever byte of a survey is damaged, no point goes missing without an error. A zero byte is always
# one. Other damage to a comment's newline, or a # at a line's start, just reads as a comment.
printf '# piers\n0,0,1,1\n\n32,0,1,1 \r\n64,0,1,1,out\n96,0,1,1\n128,0,1,1' > dist/sound.csv

# Takes an offset, what to write there, and how many bytes that replaces.
damaged() {
  head -c "$1" dist/sound.csv
  printf "$2"
  tail -c "+$(($1 + $3 + 1))" dist/sound.csv
}

for at in $(seq 0 "$(wc -c < dist/sound.csv)"); do
  line=$(($(head -c "$at" dist/sound.csv | wc -l) + 1))
  for replaced in 0 1; do
    check "a zero byte at offset $at, in place of $replaced, is an error"
    damaged "$at" '\0' "$replaced" | expect_zero_byte "$line"
    { damaged "$at" '\0' "$replaced"; printf '\n\0\n'; } | expect_zero_byte "$line"
    test "$line" != 1 || continue
    for byte in '\r' '\n' '\f' '\032' '\377' ' ' ,; do
      check "'$byte' at offset $at, in place of $replaced, drops no point without an error"
      damaged "$at" "$byte" "$replaced" > dist/damaged.csv
      realign $limits < dist/damaged.csv 2> $errors || continue
      expect_points 5
    done
  done
done
