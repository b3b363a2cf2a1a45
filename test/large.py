#!/usr/bin/env python3
# Quotes a job far larger than a real one: 100 operations, 500 dimensions and 500 groups.
import json
import os
import subprocess

HARDEN, LAST = 60, 100


def operation(number):
    kind = "soft" if number < HARDEN else "harden" if number == HARDEN else "hard"
    return {"number": number, "name": f"Step {number}", "kind": kind,
            "part_cost": 1, "part_minutes": 2, "setup_cost": 10, "setup_minutes": 5}


# Each one loses 1 mm, which only turning can take off.
def dimension(at):
    return {"name": f"diameter {at}", "kind": "outer", "blank": 45,
            "old": {"nominal": 40, "upper": 0, "lower": -0.02},
            "new": {"nominal": 39, "upper": 0, "lower": -0.02},
            "cuts": [{"operation": 11 + at % 40, "leaves": 0.3},
                     {"operation": 61 + at % 40, "max_removal": 0.4}]}


job = {"blank_cost": 3,
       "operations": [operation(number) for number in range(1, LAST + 1)],
       "dimensions": [dimension(at) for at in range(500)],
       "groups": [{"after": 1 + at % LAST, "good": 1000, "rejects": 1} for at in range(500)]}


def run(*options):
    return subprocess.run([os.environ["PROGRAM"], *options], input=json.dumps(job).encode(),
                          stdout=subprocess.PIPE, check=True).stdout


# There are 5,000 good parts at each stage. Turning starts at 11.
quote = json.loads(run("--json"))
assert quote["parts"] == {"usable": 50_000, "rework": 245_000, "scrap": 205_500}, quote["parts"]
assert quote["replacements"] == {"charged": 205_000, "free": 500}, quote["replacements"]

turned_again = 5000 * sum(min(after, 50) - 10 for after in range(11, HARDEN))
remade = 5000 * sum(range(HARDEN, LAST + 1))
total = 3 * 205_000 + turned_again + remade + 10 * LAST
assert quote["price"]["total"] == total, quote["price"]["total"]
assert f"Change quote: EUR {total}.00\n".encode() in run()

# Now turning takes off a tenth of a micrometre in a run, so it needs 9,000 more of them.
for each in job["dimensions"]:
    each["blank"] = 40.3
    each["cuts"][0]["max_removal"] = 0.0001

quote = json.loads(run("--json"))
assert quote["parts"] == {"usable": 0, "rework": 295_000, "scrap": 205_500}, quote["parts"]

# Parts that haven't reached a turning operation get one of those runs as planned.
turned_again = 5000 * sum(9000 if number <= after else 8999
                          for after in range(1, HARDEN) for number in range(11, 51))
total = 3 * 205_000 + turned_again + remade + 10 * LAST
assert quote["price"]["total"] == total, quote["price"]["total"]

# Now the drawing is unchanged, but grinding gives way to an added step that can't take enough off.
job["unstarted"] = 7
job["operations"].append({**operation(LAST + 1), "route": "added"})
for each in job["operations"][HARDEN:LAST]:
    each["route"] = "dropped"
for each in job["dimensions"]:
    each["new"] = each["old"]
    each["cuts"].append({"operation": LAST + 1, "max_removal": 0.1})

# So every started part keeps its grinding, and only the unstarted ones save it.
quote = json.loads(run("--json"))
assert quote["parts"] == {"usable": 500_000, "rework": 0, "scrap": 500}, quote["parts"]
assert quote["groups"][0]["keeps"] == list(range(HARDEN + 1, LAST + 1)), quote["groups"][0]
assert quote["price"]["total"] == 10 + 500_007 - 7 * 40, quote["price"]["total"]

# Now every size that's been turned but not ground is measured, with stock that the added step can
# take off by itself. So groups that have had all of their turning save all of their grinding.
measured = {each["name"]: {"min": 40.05, "max": 40.1} for each in job["dimensions"]}
job["groups"] = [{"after": 50 + at % 11, "good": 1000, "measured": measured} for at in range(500)]
quote = json.loads(run("--json"))
assert quote["parts"] == {"usable": 500_000, "rework": 0, "scrap": 0}, quote["parts"]
assert quote["price"]["total"] == 10 + 500_007 - 500_007 * 40, quote["price"]["total"]

# Now the very last size is a tenth of a micrometre too full for both drawings.
job["groups"][-1]["measured"] = {**measured, "diameter 499": {"min": 40.05, "max": 40.4001}}
refused = subprocess.run([os.environ["PROGRAM"]], input=json.dumps(job).encode(),
                         capture_output=True)
assert refused.returncode == 1 and b"group 500, measured diameter 499" in refused.stderr, refused

# Now there are 10,000 holes, each with two positions that name it, and nothing changes.
size = {"nominal": 5, "upper": 0.1, "lower": 0}
job["operations"] = [operation(number) for number in range(1, LAST + 1)]
job["groups"] = [{"after": LAST, "good": 1000}]
job["dimensions"] = [
    {"name": f"{name} {at}", "old": size, "new": size, "cuts": [{"operation": 1 + at % 50}],
     **({"kind": "inner"} if name == "hole" else {"kind": "position", "hole": f"hole {at}"})}
    for name in ["x", "y", "hole"] for at in range(10_000)]
assert json.loads(run("--json"))["parts"] == {"usable": 1000, "rework": 0, "scrap": 0}
