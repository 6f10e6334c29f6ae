#!/bin/sh
# Closes a year with the built program, $PROGRAM, on a real disk. It runs in an empty folder.
set -eu

mkdir -p home/Water
echo bill > 'home/Water/2025-03-01 bill #1 84.20.pdf'
echo payment > 'home/Water/2025-03-09 payment #1 84.20.pdf'
mkfifo 'home/2025-01 pipe.txt'

"$PROGRAM" plan 2025 home old > report
grep -qxF '  Water/2025-03-01 bill #1 84.20.pdf -> 2025' report
grep -qxF '  2025-01 pipe.txt' report
test ! -e old
