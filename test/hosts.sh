#!/bin/sh
# Checks that each language can call every export, and then calls the library from Python.
set -e
stet check realism.stet --lib python,rust,go,c,js,wasm
folder=$(mktemp -d)
trap 'rm -rf "$folder"' EXIT
stet build --lib python -o "$folder"
python3 -m zipfile -e "$folder"/*.whl "$folder/site"
PYTHONPATH="$folder/site" python3 - <<'PYTHON'
import time
from datetime import datetime, timedelta, timezone
from decimal import Decimal
from stet_realism import Doubt, Event, InvalidArgument, Lean, Options, Trait, Verdict, compare, profile

start = datetime(2027, 1, 1, tzinfo=timezone.utc)

def traffic(keys, step_ms=100):
    return [
        Event(start + timedelta(milliseconds=step_ms * i), f"user {i % 7}", "read", f"record {i % keys}", 512)
        for i in range(5000)
    ]

assert profile(traffic(10)).repetition.percentile(50) == 9
assert compare(traffic(400), traffic(400)).passes()

report = compare(traffic(400), traffic(10))
assert not report.passes()
assert report.finding(Trait.popularity).verdict == Verdict.unrealistic(Lean.too_easy)
assert "requests for the top 10 keys" in str(report)

report = compare(traffic(400), traffic(400)[::2])
assert report.finding(Trait.rate).verdict == Verdict.unrealistic(Lean.too_easy)
assert report.finding(Trait.rate).evidence.rates.generated.requests == 2500
assert "requests per 1s are 5 in generated, 10 in real" in str(report)

report = compare(traffic(400), traffic(400)[::2], Options(operations=["read", "write"]))
assert len(report.findings) == 19 and report.finding(Trait.bursts).operation is None
assert report.finding_of("read", Trait.bursts).operation == "read"
assert report.finding_of("read", Trait.operation_mix).evidence.shares.generated.requests == 2500
assert report.finding_of("read", Trait.rate) is None
assert "popularity of write" in str(report)
assert all(report.finding(kind).kind == kind for kind in Trait)

slow = traffic(400, step_ms=200)
assert not compare(traffic(400), slow, Options(accepted=[Trait.rate])).passes()
report = compare(traffic(400), slow, Options(accepted=[Trait.rate, Trait.bursts, Trait.sizes]))
assert report.passes() and "too easy (accepted)" in str(report)
assert [each.kind for each in report.findings if each.is_accepted] == [Trait.bursts, Trait.rate]

for invalid in [
    {"slices": 1},
    {"negligible_gap": 0},
    {"negligible_gap": Decimal("25.01")},
    {"min_observations": 0},
    {"burst_interval": timedelta(0)},
]:
    try:
        compare([], [], Options(**invalid))
    except InvalidArgument:
        pass
    else:
        raise AssertionError(f"{invalid} should be refused")

report = compare([], [], Options(negligible_gap=25))
assert [each.verdict for each in report.findings] == [Verdict.unknown(Doubt.too_few_observations)] * 7

names = ["pay"] + [f"operation {i}" for i in range(999)]
events = [Event(start + timedelta(milliseconds=10 * i), "user", names[i % 1000], "record", 1000) for i in range(300_000)]
report = compare(events, events, Options(operations=names))
asked = [(name, kind) for name in names for kind in Trait if kind != Trait.rate]

# This runs README.md's own lines, so that it's their way which is timed.
began = time.monotonic()
exec(open("README.md", encoding="utf-8").read().split("```python\n")[1].split("```")[0])
found = [findings[name, kind] for name, kind in asked]
took = time.monotonic() - began
assert len(found) == 6000 and [(each.operation, each.kind) for each in found] == asked
assert took < 5, f"reading the findings took {took:.0f} s"
assert findings["pay", Trait.sizes] == report.finding_of("pay", Trait.sizes)
assert findings[None, Trait.rate] == report.finding(Trait.rate)
PYTHON
