#!/bin/sh
# Plans a round of the most kits and supplies that are allowed, and times each large request.
# DATES is how many expiry dates each kit has of each supply, and DAYS is how long they span.
# The densest case takes too long for the gate, so run it after changing the search:
#   DATES=30 DAYS=365 stet test --scripts --only largest --script-env DATES,DAYS -v
set -e
export ADMIN_TOKEN=a-token-for-this-script-alone
export TZ="NOON$(($(date -u +%-H) - 12))"  # It's about noon there, so the day can't end during the run.
"$PROGRAM" 2> server.log &
server=$!
trap 'kill $server' EXIT
curl -fs --retry 60 --retry-connrefused --retry-delay 1 -o /dev/null "$URL/healthz"

psql -q -v ON_ERROR_STOP=1 -v dates="${DATES:-3}" -v days="${DAYS:-720}" -o /dev/null "$DATABASE_URL" <<'SQL'
select setseed(0.5);
insert into supply (name) select 'supply ' || n from generate_series(1, 100) n;
insert into kit (name) select 'kit ' || n from generate_series(1, 200) n;
insert into round_stop select id, id from kit;
insert into requirement select kit.id, supply.id, 2 * :dates from kit, supply;
insert into lot
  select kit_id, supply.id, current_date - 20 + ((n + random()) * :days / :dates)::int, 1 + (random() * 3)::int
  from (select id from kit union select null) holder (kit_id), supply, generate_series(0, :dates - 1) n
  on conflict do nothing;
insert into usage (kit_id, supply_id, packs, used_on, logged_by)
  select kit.id, supply.id, 1 + (random() * :dates)::int, current_date - n, 1
  from kit, supply, generate_series(1, 3) n where kit.id % 4 = 0;
analyze kit, supply, requirement, lot, usage;
SQL

call() {
  path=$1
  shift
  curl -fsS -o reply.json -w "$path: %{size_download} bytes in %{time_total} s\n" \
    -H "Authorization: Bearer $ADMIN_TOKEN" "$@" "$URL$path" || { tail server.log; exit 1; }
}

call /kits/1/stock
call /forecast
call /plans/preview
call /plans --json '{}'
call /plans/current
grep -q '"status":"open"' reply.json
for method in POST DELETE POST; do call /plans/1/stops/1/done -X $method; done

echo "With carry-overs, and the busy kits first:"
quiet=$(seq 200 | awk '$1 % 4' | paste -sd,)
round='"stops": ['$(seq -s, 4 4 200),$quiet'], "every_days": 30, "horizon_days": 180'
call /round -X PUT --json "{$round, \"carry_over\": true}"
call /plans/preview
grep -q '"spares_wanted":\[{' reply.json

echo "With plenty of spares, for just the quiet kits:"
psql -q -v ON_ERROR_STOP=1 "$DATABASE_URL" -c 'insert into lot select null, id, null, 100000 from supply'
call /plans --json "{\"stops\": [$quiet]}"
call /plans/current
grep -q '"status":"open"' reply.json
call /bag
mv reply.json bag.json
for method in POST DELETE; do call /plans/2/stops/1/done -X $method; done
call /bag
cmp reply.json bag.json
call /plans/2/stops/1/done -X POST
call /bag
grep -q '"held":\[{' reply.json
call /bag -X PUT --json '{"supply_id": 1, "expires": null, "packs": 0}'
call /forecast
grep VmHWM "/proc/$server/status" || true
