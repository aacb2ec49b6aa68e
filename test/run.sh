#!/bin/sh
# Runs the README's demo with the built program, $PROGRAM, over real sockets.
set -eu
demo=$(dirname "$0")/../demo

python3 "$demo/suppliers.py" "$PORT" 120 > searches &
server=$!
trap 'kill $server' EXIT
until grep -q ready searches; do kill -0 $server; sleep 0.1; done
sed "s/8900/$PORT/" "$demo/config.json" > config.json

"$PROGRAM" --help | grep -q usage
code=0
"$PROGRAM" check --config missing.json 2> err || code=$?
[ "$code" = 2 ]
grep -q 'no such file' err

"$PROGRAM" run --config config.json --data tuned --rounds 8
python3 - <<'END'
import json

rows = json.load(open("tuned/table.json"))["regions"]
europe, pacific = rows["europe"], rows["pacific"]
assert "cheap" in europe["ask"] and "sluggish" not in europe["ask"], europe
assert europe["is_tuned"] and europe["benched"] == ["stuck", "broken"], europe
assert (pacific["ask"], pacific["wait_ms"], pacific["benched"]) == (["stuck"], 2000, ["broken"])

# Every search that a supplier saw was counted. The broken one had three rounds in each region,
# each with a retry.
searches = [line.split()[0] for line in open("searches")]
assert searches.count("/broken") == 12
for name, ledger in json.load(open("tuned/quotas.json"))["ledgers"].items():
    assert searches.count("/" + name) == sum(batch["count"] for batch in ledger["batches"]), name
END

"$PROGRAM" report --config config.json --data tuned > report
grep -q "Region europe, from 8 rounds" report
grep -q "the table's choice" report
