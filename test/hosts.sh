#!/bin/sh
# Builds the library and its C++ caller, and runs their tests. It runs in the package's folder.
set -eu

make --silent dist/realign dist/tests
dist/tests

dist/realign 5500 300 200 0.02 < hosts/cpp/viaduct.csv > dist/report.txt
test "$(awk 'NR >= 2 && NR <= 6 { printf "%s ", $2 }' dist/report.txt)" = \
  "straight clothoid arc clothoid straight "
test "$(awk '/ needs / { printf "%s %s ", $2, $11 }' dist/report.txt)" = "27 left, 55 right, 56 right, "

# Takes a line that the report has to have, with single spaces between its columns.
expect_line() {
  sed 's/^ *//; s/  */ /g' dist/report.txt | grep -qxF "$1" || { echo "no line: $1"; exit 1; }
}

expect_line "2 arc 1180.129 899.743 6999.7 right"
expect_line "27 1 864.000 16.9"
expect_line "Supports beyond their adjustment: 3"
expect_line "point 27 at 864.000 m needs 16.9 mm to the left, and has 10.0"
test "$(tail -n 2 dist/report.txt)" = "
Doubtful elements: 0"

# Where the survey stops doesn't get sound supports listed, or a shifted pier sent the wrong way.
head -n 30 hosts/cpp/viaduct.csv | dist/realign 5500 500 200 0.02 > dist/report.txt
test "$(grep -o 'straight\|arc\|clothoid' dist/report.txt | tr '\n' ' ')" = "straight clothoid "
expect_line "Supports beyond their adjustment: 0"
head -n 43 hosts/cpp/viaduct.csv | dist/realign 7000 300 200 0.02 > dist/report.txt
test "$(awk '/ needs / { print $2, ($7 >= 15 && $7 <= 19), $11 }' dist/report.txt)" = "27 1 left,"

# With a greatest shift, it steers.
dist/realign 5500 300 200 0.02 0.02 < hosts/cpp/viaduct.csv > dist/report.txt
expect_line "point element chainage (m) offset right (mm) shift right (mm)"
expect_line "27 1 864.000 10.0 6.9"
test "$(tail -n 8 dist/report.txt)" = "Supports beyond their adjustment: 1
point 55 at 1760.000 m needs 21.4 mm to the right, and has 10.0

Supports spared: 2
point 27 at 864.000 m, where the line moved 6.9 mm to the right
point 56 at 1792.000 m, where the line moved 4.1 mm to the left

Doubtful elements: 0"

# A held point is listed like any other.
dist/realign 5500 300 200 0.02 0.02 27 < hosts/cpp/viaduct.csv > dist/report.txt
test "$(awk '/ needs / { printf "%s ", $2 }' dist/report.txt)" = "27 55 "
test "$(awk '/ moved / { printf "%s ", $2 }' dist/report.txt)" = "56 "

# Takes the expected message, and the arguments after the limits.
expect_steering_error() {
  message=$1 status=0
  shift
  dist/realign 5500 300 200 0.02 "$@" < hosts/cpp/viaduct.csv > dist/report.txt 2> dist/error.txt ||
    status=$?
  test "$status" = 1
  test ! -s dist/report.txt
  test "$(cat dist/error.txt)" = "realign: $message"
}

for index in -1 2.5 +1 " 1" ""; do
  expect_steering_error "$index isn't a point's index" 0.02 0 "$index"
done
for index in 101 9223372036854775808 18446744073709551616; do
  expect_steering_error "each held index has to be that of a point" 0.02 "$index"
done
expect_steering_error "each limit has to be finite and above zero" 0 101
expect_steering_error "2cm isn't a number" 2cm

# Points 27, 55 and 56 are on these lines.
sed '31s/$/,out/; 59s/$/,out/; 60s/$/, out/' hosts/cpp/viaduct.csv |
  dist/realign 5500 300 200 0.02 > dist/report.txt
test "$(awk '$2 == "arc" { print $5 }' dist/report.txt)" = 7000.0
test "$(tail -n 6 dist/report.txt)" = "Supports beyond their adjustment: 3
point 27 at 864.000 m needs 17.3 mm to the left, and has 10.0
point 55 at 1760.000 m needs 26.2 mm to the right, and has 10.0
point 56 at 1792.000 m needs 14.7 mm to the right, and has 10.0

Doubtful elements: 0"

printf '0,0,1,1\n32,5,1,1 ,\t out \r\n64,0,1,1\n' | dist/realign 5500 300 200 0.02 > dist/report.txt
expect_line "1 0 32.000 5000.0"

# The viaduct's transitions are within 1% of this limit.
dist/realign 5500 540 200 0.02 < hosts/cpp/viaduct.csv > dist/report.txt
test "$(tail -n 4 dist/report.txt)" = "
Doubtful elements: 2
element 1 from 639.937 m to 1180.129 m
element 3 from 2079.872 m to 2620.060 m"

# In a mirror every side swaps. These supports also have less adjustment to the left than the right.
awk -F, '!/^#/ { print $1 ",-" $2 ",0.008,0.012" }' hosts/cpp/viaduct.csv |
  dist/realign 5500 300 200 0.02 > dist/report.txt
expect_line "2 arc 1180.129 899.743 6999.7 left"
expect_line "27 1 864.000 -16.9"
expect_line "point 27 at 864.000 m needs 16.9 mm to the right, and has 12.0"
expect_line "point 55 at 1760.000 m needs 25.5 mm to the left, and has 8.0"

# Each limit on the command line reaches the library as itself.
dist/realign 5500 600 200 0.02 < hosts/cpp/viaduct.csv > dist/report.txt
test "$(awk '$2 == "clothoid" { printf "%s ", $4 }' dist/report.txt)" = "600.000 600.000 "
dist/realign 5500 300 200 1000 < hosts/cpp/viaduct.csv > dist/report.txt
test "$(grep -c 'straight\|arc\|clothoid' dist/report.txt)" = 1

# Blank lines and Windows line ends are allowed.
printf '0,0,1,1\r\n\r\n  \n32,0,1,1\r\n' | dist/realign 5500 300 200 0.02 > dist/report.txt
expect_line "1 0 32.000 0.0"

# A report that can't be written is an error, since it may have lost its list of supports.
status=0
dist/realign 5500 300 200 0.02 < hosts/cpp/viaduct.csv >&- 2> dist/error.txt || status=$?
test "$status" = 1
test "$(cat dist/error.txt)" = "realign: the report couldn't be written"

# So is a survey that can't be read to its end. This pipe gives 47 points, and then an error.
rm -f dist/pipe
mkfifo dist/pipe
exec 3<> dist/pipe
rm dist/pipe
head -n 50 hosts/cpp/viaduct.csv >&3
dd iflag=nonblock count=0 status=none <&3
status=0
dist/realign 5500 300 200 0.02 <&3 > dist/report.txt 2> dist/error.txt || status=$?
exec 3<&-
test "$status" = 1
test ! -s dist/report.txt
test "$(cat dist/error.txt)" = "realign: the survey couldn't be read"

# Takes the expected message, the survey and the minimum radius.
expect_refusal() {
  status=0
  printf "$2" | dist/realign "$3" 300 200 0.02 > dist/report.txt 2> dist/error.txt || status=$?
  test "$status" = 1
  test ! -s dist/report.txt
  test "$(cat dist/error.txt)" = "realign: $1"
}

expect_refusal "line 2 isn't north,east,left,right" '0,0,1,1\n5,5,1\n' 5500
expect_refusal "line 2 isn't north,east,left,right" '0,0,1,1\n5,5,1,out\n9,9,1,1\n' 5500
expect_refusal "line 2 isn't north,east,left,right" '0,0,1,1\n5,5,1,1 out\n9,9,1,1\n' 5500
for ending in ,in ,OUT ,out,out , ', ' ,out, ,,out ,outer ',o ut' ',out out'; do
  expect_refusal "line 2 isn't north,east,left,right,out" "0,0,1,1\n5,5,1,1$ending\n9,9,1,1\n" 5500
done
expect_refusal "point 1 has a coordinate that isn't finite" '0,0,1,1\nnan,5,1,1\n' 5500
expect_refusal "point 0 has an adjustment that isn't zero or more" '0,0,-1,1\n5,5,1,1\n' 5500
expect_refusal "point 1 is where the line doubles back" '0,0,1,1\n64,0,1,1\n32,0,1,1\n' 5500
expect_refusal "point 4 is an end point that's too far from the rest" \
  '0,0,1,1\n10,0,1,1\n20,0,1,1\n30,0,1,1\n81,0,1,1\n' 5500
expect_refusal "it takes two different points to make a line" '' 5500
expect_refusal "each limit has to be finite and above zero" '0,0,1,1\n5,5,1,1\n' 0
expect_refusal "no line that keeps the limits was found along the points" \
  '0,0,1,1\n1e300,0,1,1\n' 5500
expect_refusal "7km isn't a number" '' 7km

# Takes the line that the error has to name, and reads a survey that has a zero byte there.
expect_zero_byte() {
  status=0
  dist/realign 5500 300 200 0.02 > dist/report.txt 2> dist/error.txt || status=$?
  test "$status" = 1 || { echo "a zero byte in line $1 got status $status"; exit 1; }
  test ! -s dist/report.txt
  test "$(cat dist/error.txt)" = "realign: line $1 has a zero byte"
}

sed '58{N;N;s/\n/\x00/g}' hosts/cpp/viaduct.csv | expect_zero_byte 58
sed '58s/$/\x00/' hosts/cpp/viaduct.csv | expect_zero_byte 58
sed '3{N;s/\n/\x00/}' hosts/cpp/viaduct.csv | expect_zero_byte 3

# Whichever byte of a survey is damaged, no point goes missing without an error. A zero byte is always
# one. Other damage to a comment's newline, or a # at a line's start, just reads as a comment.
survey='# piers\n0,0,1,1\n\n32,0,1,1 \r\n64,0,1,1,out\n96,0,1,1\n128,0,1,1'
printf "$survey" > dist/sound.csv

# Takes an offset, what to write there, and how many bytes that replaces.
damaged() {
  head -c "$1" dist/sound.csv
  printf "$2"
  tail -c "+$(($1 + $3 + 1))" dist/sound.csv
}

for at in $(seq 0 "$(wc -c < dist/sound.csv)"); do
  line=$(($(head -c "$at" dist/sound.csv | wc -l) + 1))
  for replaced in 0 1; do
    damaged "$at" '\0' "$replaced" | expect_zero_byte "$line"
    { damaged "$at" '\0' "$replaced"; printf '\n\0\n'; } | expect_zero_byte "$line"
    test "$line" != 1 || continue
    for byte in '\r' '\n' '\f' '\032' '\377' ' ' ,; do
      damaged "$at" "$byte" "$replaced" > dist/damaged.csv
      dist/realign 5500 300 200 0.02 < dist/damaged.csv > dist/report.txt 2> dist/error.txt || continue
      test "$(grep -c '^ *[0-9]* *[0-9]* *[0-9.]* *-*[0-9.][0-9.]*$' dist/report.txt)" = 5
    done
  done
done
