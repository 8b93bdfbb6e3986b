#!/bin/sh
# An app that saves the outcome mustn't take a part of it for the whole.
if [ ! -w /dev/full ]; then
  echo "there's no /dev/full" > "$SKIP_FILE"
  exit 0
fi

"$PROGRAM" "$(dirname "$0")/../examples/canceled.json" > /dev/full 2> said
[ $? -eq 3 ] && grep -q "the output is incomplete" said
