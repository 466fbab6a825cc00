#!/bin/sh
# Checks that the built program, $PROGRAM, says so and exits with 3 when its output is lost.
set -eu

echo '0s end' > session.txt

# Each of these succeeds when its output has somewhere to go.
check() {
  "$PROGRAM" "$@" < session.txt > out.txt
  [ -s out.txt ]

  code=0
  "$PROGRAM" "$@" < session.txt > /dev/full 2> error.txt || code=$?
  if [ "$code" != 3 ] || ! grep -q '^biglittle: the output is incomplete: ' error.txt; then
    echo "$*: exited with $code, and said: $(cat error.txt)"
    exit 1
  fi
}

for command in compare trace sample chip; do
  check "$command"
  check "$command" --help
  check "$command" -h
  check help "$command"
done

check --help
check -h
check help
