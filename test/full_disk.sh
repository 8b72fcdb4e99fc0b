#!/bin/sh
# A report that couldn't be written mustn't pass for a whole one.
set -u

if [ ! -w /dev/full ]; then
  echo "there's no /dev/full" > "$SKIP_FILE"
  exit 0
fi

echo '{"solo_limit_minutes": 120, "interpreters": [], "events": []}' | "$PROGRAM" > /dev/full 2> error
[ $? -eq 3 ] && grep -q 'the output is incomplete' error
