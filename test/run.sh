#!/bin/sh
# Closes a year with the built program, $PROGRAM, on a real disk. It runs in an empty folder.
set -eu
trap 'chmod -R u+w .' EXIT
umask 022

bill='Water/2025-03-01 bill #1 84.20.pdf'
payment='Water/2025-03-09 payment #1 84.20.pdf'
not_utf8=$(printf '2025-04 caf\351.pdf')

mkdir -p home/Water
echo bill > "home/$bill"
echo payment > "home/$payment"
echo menu > "home/$not_utf8"
chmod 700 home/Water
touch -d '2001-02-03 04:05:06' "home/$bill"
ln "home/$bill" other-name
mkfifo 'home/2025-01 pipe.txt'
has_tags=true
python3 -c 'import os, sys; os.setxattr(sys.argv[1], "user.xdg.tags", b"water")' "home/$bill" \
  || has_tags=false

"$PROGRAM" plan 2025 home old > report
grep -qxF "  $bill -> 2025" report
grep -qxF '  2025-01 pipe.txt' report
test ! -e old

# A matter stays whole while another program has one of its files open for writing.
code=0
exec 3>> "home/$payment"
"$PROGRAM" close 2025 home old > report 3>&- || code=$?
exec 3>&-
test "$code" = 1
grep -q '^Copied but not removed' report
test -f "home/$bill"
test -f "home/$payment"

"$PROGRAM" close 2025 home old > report
test "$(find home -type f)" = ''
test -d home/Water
test -p 'home/2025-01 pipe.txt'
test "$(cat "old/2025/$bill" "old/2025/$payment" "old/2025/$not_utf8" | xargs)" = 'bill payment menu'
test "$(find old -type f | wc -l)" = 3
test "$(stat -c %a old/2025 old/2025/Water "old/2025/$bill" | xargs)" = '555 500 444'
test "$(date -r "old/2025/$bill" '+%F %T')" = '2001-02-03 04:05:06'
if $has_tags; then
  python3 -c 'import os, sys; assert os.getxattr(sys.argv[1], "user.xdg.tags") == b"water"' \
    "old/2025/$bill"
fi

# Another hard link to a paper is still writable, and doesn't reach the archive.
test "$(stat -c %a other-name)" = 644
echo more >> other-name
test "$(cat "old/2025/$bill")" = bill
