#!/bin/sh
# Opens data from the last release that saved a notice's kind as two flags. With the relay down, Ann's
# 12.00 had been rejected, corrected to 21.00 and returned, and her 40.00 accepted and returned.
set -e
. "$(dirname "$0")/helpers.sh"

start_on_saved_data

for subject in \
  'Your deposit of $12.00 was rejected' \
  'Your corrected deposit of $21.00 was accepted' \
  'Your deposit of $21.00 was returned' \
  'Your deposit of $40.00 was accepted' \
  'Your deposit of $40.00 was returned'; do
  eventually grep -qF "$subject on Thu Jan 7, 2027 at 19:54 UTC." log
done

stop
same "$(grep -c 'to "ann@example.com"' log)" 5
