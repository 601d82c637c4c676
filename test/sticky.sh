#!/bin/sh
# In a shared, sticky folder, someone else's file may be written but not replaced. The fake disk
# doesn't know that rule.
set -eu

# Root can give files away, and then run without its right to ignore who owns them.
unprivileged() { setpriv --bounding-set=-all --inh-caps=-all "$@"; }
if ! { touch probe && chown 4321 probe && unprivileged true; } 2> /dev/null; then
  echo 'it takes root and setpriv to set up a file that is not ours' > "$SKIP_FILE"
  exit 0
fi

for theirs in sound.wav card.svg; do
  rm -rf p
  mkdir -m 1777 p
  echo 'an old card' > p/card.svg
  echo 'an old sound' > p/sound.wav
  chmod 666 "p/$theirs"
  chown 4321 p "p/$theirs"

  code=0
  unprivileged "$PROGRAM" '/ ,' --out p > out 2> err || code=$?
  cat err
  test "$code" = 1
  test ! -s out
  test "$(ls -A p | paste -sd ' ')" = 'card.svg sound.wav'
  test "$(cat p/card.svg p/sound.wav | paste -sd ' ')" = 'an old card an old sound'
  grep -q "\"p/$theirs\": access is denied" err
done
