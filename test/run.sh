#!/bin/sh
# Tests the output and exit codes of the built program, $PROGRAM. It runs in an empty folder.
set -eu

# Runs a command, saves what it prints in the files out and err, and checks its exit code.
expect_exit() {
  expected_code=$1
  shift
  code=0
  "$@" > out 2> err || code=$?
  if [ "$code" != "$expected_code" ]; then
    echo "$*: expected exit code $expected_code, but got $code: $(cat err)"
    exit 1
  fi
}

expect_text() {
  grep -qF -- "$2" "$1" || { echo "expected '$2' in $1, but got: $(cat "$1")"; exit 1; }
}

# A model of one leaf: a 1 m cube on elevation 0, of 2,560 kg/m3 and no mineral.
printf 'QBM1\0\0\0\0\350\3\0\0\0\0\0\0\0\0\0\0\1\0\0\0\34\0\0\0\0\12\0\0\0\0' > cube.qbm
expect_exit 0 "$PROGRAM" table cube.qbm --benches -1,0.25
expect_text out '-1 to 0.25   0 to 100   0.640'
expect_text out 'Above 0.25   0 to 100   1.920'

expect_exit 2 "$PROGRAM" table missing --benches 0,1
expect_text err 'no such file or folder'

# This file is all a hole, so it takes no room.
truncate -s 4G huge.qbm
expect_exit 2 "$PROGRAM" table huge.qbm --benches 0,1
expect_text err 'too large'
rm huge.qbm

expect_exit 0 "$PROGRAM" --help
expect_text out usage

# Output that can't be written exits with 3, whether it's short or fills many buffers.
to_full_disk() { "$@" > /dev/full; }
to_closed_output() { "$@" >&-; }
for benches in 0,1 "$(seq -s , 0 5000)"; do
  for format in '' --csv; do
    expect_exit 3 to_full_disk "$PROGRAM" table cube.qbm --benches "$benches" $format
    expect_text err 'the output is incomplete: "standard output": the disk is full'
    expect_exit 3 to_closed_output "$PROGRAM" table cube.qbm --benches "$benches" $format
    expect_text err 'the output is incomplete'
  done
done

# So does help that can't be written.
for command in '' table sample import; do
  expect_exit 3 to_full_disk "$PROGRAM" $command --help
  expect_text err 'the output is incomplete: "standard output": the disk is full'
  expect_exit 3 to_closed_output "$PROGRAM" $command --help
  expect_text err 'the output is incomplete'
done

# Neither a sample nor an import replaces a model, or writes through a link.
printf 'x,y,z,dx,dy,dz,density,grade\n0,0,0.5,1,1,1,2.56,0\n' > blocks.csv
cp cube.qbm before.qbm
ln -s cube.qbm link.qbm
ln -s absent.qbm dangling.qbm
for name in cube.qbm link.qbm dangling.qbm; do
  expect_exit 3 "$PROGRAM" sample beds $name
  expect_exit 3 "$PROGRAM" import blocks.csv $name
done
cmp cube.qbm before.qbm
test ! -e absent.qbm

expect_exit 2 "$PROGRAM" import . new.qbm
expect_exit 3 "$PROGRAM" import blocks.csv .
expect_exit 3 "$PROGRAM" import blocks.csv absent/new.qbm

# If only the summary is lost, the whole model stays.
expect_exit 3 to_full_disk "$PROGRAM" import blocks.csv new.qbm
expect_text err 'the output is incomplete'
cmp new.qbm cube.qbm

# A warning that can't be written doesn't change the exit code.
errors_to_full_disk() { "$@" 2> /dev/full; }
errors_closed() { "$@" 2>&-; }
head -c -1 blocks.csv > unended.csv
for how in errors_to_full_disk errors_closed; do
  expect_exit 0 $how "$PROGRAM" import unended.csv $how.qbm
  cmp $how.qbm cube.qbm
done

# A report replaces a longer one, even through a link, and nothing is printed.
save_report() { timeout 60 "$PROGRAM" table cube.qbm --benches "$(seq -s , 0 5000)" "$@"; }
save_report > printed.txt
mkdir reports
{ echo 'Bench (m)'; seq 200000; } > reports/last.txt
ln -s reports/last.txt link.txt
for name in link.txt reports/new.txt; do
  expect_exit 0 save_report --out $name
  test ! -s out
done
cmp reports/last.txt printed.txt
cmp reports/new.txt printed.txt

# It never replaces a model, however that's named.
ln cube.qbm hard.txt
for name in cube.qbm reports/../cube.qbm link.qbm hard.txt new.qbm; do
  expect_exit 3 save_report --out $name
  expect_text err "$name: it isn't empty or an earlier report"
  cmp $name before.qbm
done

# Nor the blocks, even through a link.
cp blocks.csv before.csv
ln -s blocks.csv link.csv
for name in blocks.csv link.csv; do
  expect_exit 3 save_report --csv --out $name
  cmp blocks.csv before.csv
done

# Only an ordinary file can hold a report.
expect_exit 3 save_report --out reports
expect_text err "it's a folder"
mkfifo pipe
for name in pipe /dev/null /dev/stdout //dev/fd/1; do
  expect_exit 3 save_report --out $name
  expect_text err "it's a pipe, a socket or a device"
  test ! -s out
done

# A write that stops part of the way leaves the last report, and no other file.
with_little_room() (trap '' XFSZ; ulimit -f 8; "$@")
for name in last.txt absent.txt; do
  expect_exit 3 with_little_room save_report --csv --out reports/$name
  expect_text err reports/$name
done
cmp reports/last.txt printed.txt
test "$(ls -A reports | tr '\n' ' ')" = 'last.txt new.txt '
