#!/bin/sh
# Runs the built program, $PROGRAM, on a real disk. It starts in an empty folder.
set -eu

old='From ann@example.com Fri May  1 08:00:00 2020\nSubject: Old\n\nHello.\n\n'
flagged='From ann@example.com Fri May  1 09:00:00 2020\nX-Status: F\n\nHello.\n\n'
printf "$old$flagged" > mail
cp mail original

"$PROGRAM" mail --days 1 --weeks 1 --months 1 --dry-run > listed
printf '1\ttoo old\t2020-05-01T08:00:00Z\tann@example.com\tOld\n' | cmp - listed
cmp original mail

# A real run follows a link, keeps the file's mode and leaves nothing else behind.
mkdir store
mv mail store/mail
chmod 640 store/mail
ln -s store/mail link
"$PROGRAM" link --days 1 --weeks 1 --months 1
printf "$flagged" | cmp - store/mail
test -L link
test "$(ls -l store/mail | cut -c 1-10)" = -rw-r-----
test "$(ls -A store)" = mail

# The dot-lock is the real file's, and is left alone however old it is.
cp original store/mail
touch -t 200001010000 store/mail.lock
code=0
"$PROGRAM" link --days 1 --weeks 1 --months 1 2> said || code=$?
test "$code" = 3
grep -q store/mail.lock said
cmp original store/mail
rm store/mail.lock
test "$(ls -A store)" = mail

# It gives way to a mail program that holds an fcntl lock.
cp original store/mail
python3 - <<'PYTHON'
import fcntl, os, subprocess
with open("store/mail") as archive:
    fcntl.lockf(archive, fcntl.LOCK_SH)
    run = subprocess.run([os.environ["PROGRAM"], "link", "--days=1", "--weeks=1", "--months=1"])
    assert run.returncode == 3, run.returncode
PYTHON
cmp original store/mail

# It gives way to one that only has the file open for writing, which just Linux can tell.
if [ "$(uname)" = Linux ]; then
  code=0
  "$PROGRAM" link --days 1 --weeks 1 --months 1 3>> store/mail || code=$?
  test "$code" = 3
  cmp original store/mail
fi
test "$(ls -A store)" = mail
