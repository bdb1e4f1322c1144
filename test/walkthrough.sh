#!/bin/sh
# Follows README.md's examples on the built program, and kills it partway through.
set -e
export ADMIN_TOKEN="the-operators-token-for-scripts"

start() {
  "$PROGRAM" >> server.log 2>&1 &
  server=$!
  curl -fs --retry 60 --retry-delay 1 --retry-all-errors "$URL/healthz" > /dev/null
}
trap 'kill $server' EXIT

api() { token=$1 path=$2; shift 2; curl -sS --fail-with-body -H "Authorization: Bearer $token" "$URL$path" "$@"; }
token() { sed 's/.*"token":"\([^"]*\)".*/\1/'; }
same() { [ "$1" = "$2" ] || { printf 'got      %s\nexpected %s\n' "$1" "$2"; exit 1; }; }

start
ANN=$(api "$ADMIN_TOKEN" /kitchens --json '{"name":"Flat 4","housemate":{"name":"Ann","moved_in":"2026-09-01"}}' | token)
BO=$(api "$ANN" /kitchens/1/housemates --json '{"name":"Bo","moved_in":"2026-09-01"}' | token)
api "$ANN" /kitchens/1/packages --json '{"food_id":1,"quantity":4,"unit":"cup","cents":120}'
api "$BO" /kitchens/1/meals --json '{"eater_ids":[2],"ingredients":[{"food_id":1,"quantity":4,"unit":"cup"}]}'
same "$(api "$ANN" /kitchens/1/shopping-list -X POST)" \
  '{"items":[{"food_id":1,"grams":992.000,"cents":120,"buyer_id":2,"receiver_id":1}]}'

kill -9 $server
wait $server || true
start

api "$ANN" /kitchens/1/packages/1 | grep -F '"finished_by":[2]'
same "$(api "$ANN" /kitchens/1/balances)" \
  '{"balances":[{"housemate_id":1,"cents":120},{"housemate_id":2,"cents":-120}],"debts":[{"debtor_id":2,"creditor_id":1,"cents":120}]}'
api "$BO" /kitchens/1/packages --json '{"food_id":1,"quantity":4,"unit":"cup","cents":120}'
same "$(api "$ANN" /kitchens/1/balances)" \
  '{"balances":[{"housemate_id":1,"cents":0},{"housemate_id":2,"cents":0}],"debts":[]}'

# The weekly shop.
ago() { date -u -d "$1 days ago" +%F; }
for bag in 1 2; do
  api "$ANN" /kitchens/1/packages --json '{"food_id":3,"quantity":1,"unit":"kg","cents":200,"bought_on":"'"$(ago 7)"'"}'
done
api "$BO" /kitchens/1/meals --json '{"eater_ids":[2],"ingredients":[{"food_id":3,"quantity":2,"unit":"kg"}],"eaten_on":"'"$(ago 1)"'"}'

api "$ANN" '/kitchens/1/forecast?days=7' | grep -F '"grams_in_stock":0.000,"packages":2'
item='"food_id":3,"grams":1000.000,"cents":200,"buyer_id":2,"receiver_id":1'
same "$(api "$ANN" /kitchens/1/shopping-list --json '{"days":7}')" "{\"items\":[{$item},{$item}]}"
api "$BO" /kitchens/1/packages --json '{"food_id":3,"quantity":2,"unit":"kg","cents":400}'
item="$item"',"package_id":5'
same "$(api "$ANN" /kitchens/1/shopping-list)" "{\"items\":[{$item},{$item}]}"
same "$(api "$ANN" /kitchens/1/balances)" \
  '{"balances":[{"housemate_id":1,"cents":0},{"housemate_id":2,"cents":0}],"debts":[]}'

# Going away.
api "$ANN" /kitchens/1/packages --json '{"food_id":2,"quantity":6,"unit":"piece","cents":180,"is_private":true}'
api "$ANN" /kitchens/1/packages/6/share -X POST | grep -F '"is_private":false'
api "$BO" /kitchens/1/meals --json '{"eater_ids":[2],"ingredients":[{"food_id":2,"quantity":2,"unit":"piece"}]}'
api "$ANN" /kitchens/1/balances | grep -F '"debts":[{"debtor_id":2,"creditor_id":1,"cents":60}]'
