#!/usr/bin/env python3
"""Runs a crowd of real stations at once, while some are killed and some growers withdraw."""
import collections, concurrent.futures, json, os, pathlib, random, subprocess, sys, time
from decimal import Decimal

STATIONS = int(sys.argv[1]) if len(sys.argv) > 1 else 200  # More than inotify usually allows.
MILL = [os.environ["PROGRAM"], "mill"]

press = pathlib.Path("press")
press.write_text("""#!/bin/sh
cat >> "run-$BATCH_NUMBER"
sleep 0.2
echo "oil 17$BATCH_NUMBER.001"
""")
press.chmod(0o755)
subprocess.run(MILL + ["init", "--capacity", "1000"], check=True)

rng = random.Random(1)
Load = collections.namedtuple("Load", "ticket kg variety is_organic mishap delay")
loads = [
    Load(f"t{n}", Decimal(rng.randint(1_000, 300_000)) / 1000, rng.choice(["haouzia", "menara"]),
         rng.random() < 0.3, rng.choice([None, "kill", "withdraw"]), rng.random() ** 3)
    for n in range(STATIONS)
]


def run_station(load):
    """Returns the receipt that the station printed, or None if its load was withdrawn."""
    post = MILL + ["post", load.ticket, "--grower", "Ali", "--kg", str(load.kg), "--within", "3s",
                   "--variety", load.variety, "--press", "./press"] + ["--organic"] * load.is_organic
    if load.mishap == "kill":
        with subprocess.Popen(post, stdout=subprocess.DEVNULL, stderr=subprocess.DEVNULL) as doomed:
            time.sleep(load.delay)
            doomed.kill()

    with subprocess.Popen(post, stdout=subprocess.PIPE, stderr=subprocess.PIPE, text=True) as station:
        is_withdrawn = False
        if load.mishap == "withdraw":
            station.stderr.readline()  # The load is posted by now.
            time.sleep(load.delay / 10)
            withdrawal = subprocess.run(MILL + ["withdraw", load.ticket], capture_output=True)
            is_withdrawn = withdrawal.returncode == 0
        try:
            receipt, log = station.communicate(timeout=180)
        finally:
            station.kill()

    assert station.returncode == (3 if is_withdrawn else 0), (load, station.returncode, log)
    return None if is_withdrawn else dict(line.split(None, 1) for line in receipt.splitlines())


with concurrent.futures.ThreadPoolExecutor(STATIONS) as pool:
    printed = list(pool.map(run_station, loads))

batches = collections.defaultdict(list)
for load, receipt in zip(loads, printed):
    if receipt:
        batches[receipt["batch"].split(",")[0]].append((load, Decimal(receipt["share"].split()[0])))

# The command ran once for each batch, on exactly the loads whose receipts name that batch.
assert {path.name for path in pathlib.Path().glob("run-*")} == {f"run-{n}" for n in batches}
for number, members in batches.items():
    pressed = [line.split("\t")[0] for line in open(f"run-{number}")]
    assert sorted(pressed) == sorted(load.ticket for load, _ in members), number

    kg, oil = sum(load.kg for load, _ in members), Decimal(f"17{number}.001")
    assert kg <= 1000, number
    assert len({(load.variety, load.is_organic) for load, _ in members}) == 1, number
    assert sum(share for _, share in members) == oil, number
    assert all(abs(share - oil * load.kg / kg) < Decimal("0.001") for load, share in members), number

assert json.load(open("mill/board.json"))["entries"] == {}
print(f"{len(batches)} batches, {printed.count(None)} withdrawals")
