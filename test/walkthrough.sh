#!/bin/sh
# Runs README.md's example on the built program, and expects the answers that it shows. The server
# is killed after each of them, so everything has to have been saved by then.
set -e
export ADMIN_TOKEN="the-operators-token-for-scripts"

start() {
  "$PROGRAM" >> server.log 2>&1 &
  server=$!
  curl -fs --retry 60 --retry-delay 1 --retry-all-errors "$URL/healthz" > /dev/null
}
trap 'kill $server' EXIT

restart() {
  kill -9 $server
  wait $server || true
  start
}

undated() { sed -E 's/[0-9]{4}-[0-9]{2}-[0-9]{2}/DAY/g'; }

sed -n '/^## An example/,/^## Routes/s/^    //p' "$(dirname "$0")/../README.md" > example
sed -e "s|127.0.0.1:8080|$URL|" -e 's/^# .*/restart/' example > commands
sed -n 's/^# //p' example | undated > shown
[ -s shown ] || { echo "README.md shows no answers"; exit 1; }

start
. ./commands > answers
undated < answers | diff shown -
