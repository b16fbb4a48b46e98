#!/bin/sh
# Results that can't be written are a failure, even though the highlight was saved.
if [ ! -c /dev/full ]; then
  echo "there's no /dev/full" >"$SKIP_FILE"
  exit 0
fi

"$PROGRAM" --storms 1 >/dev/full 2>complaint
[ $? -eq 1 ] && grep -q "the results were lost" complaint || exit 1

# That goes for standard error too, which gets them when the highlight has standard output.
"$PROGRAM" --storms 1 -o /dev/stdout >cup.svg 2>/dev/full
[ $? -eq 1 ]
