#!/bin/sh
# Runs the built program, $PROGRAM, on a real disk. It starts in an empty folder.
set -eu

old='From ann@example.com Fri May  1 08:00:00 2020\nSubject: Old\n\nHello.\n\n'
flagged='From ann@example.com Fri May  1 09:00:00 2020\nX-Status: F\n\nHello.\n\n'
printf "$old$flagged" > mail
cp mail original

"$PROGRAM" mail --days 1 --weeks 1 --months 1 > listed
printf '1\ttoo old\t2020-05-01T08:00:00Z\tann@example.com\tOld\n' | cmp - listed
cmp original mail
