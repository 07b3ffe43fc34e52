#!/usr/bin/env python3
"""Cuts the example's shutdown until it holds E3 or E6 but not both, and checks that E6 gets it."""
import json
import os
import re
import subprocess
from pathlib import Path

plant = json.loads((Path(__file__).parent / "../examples/refinery.json").read_text())


def plan(*options):
    """Returns the units that are cleaned, and the total cost."""
    Path("plant.json").write_text(json.dumps(plant))
    report = subprocess.check_output([os.environ["PROGRAM"], "plan", "plant.json", *options], text=True)
    total = re.search(r"^Total cost +([\d,]+)", report, re.M)[1]
    return set(re.findall(r"^(E\w+) ", report, re.M)), int(total.replace(",", ""))


assert plan()[1] < 22_220_000
assert plan("--budget", "800000")[1] < 22_400_000

for days in [10, 7, 9, 11]:
    plant["shutdowns"][0]["last"] = f"2028-09-{3 + days}"
    for _ in range(2):
        cleaned, total = plan()
        case = (days, plant["units"][0]["name"], total)
        assert "E6" in cleaned and "E3" not in cleaned, case
        assert days != 10 or total < 22_500_000, case
        plant["units"].reverse()
