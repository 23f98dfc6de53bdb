#!/usr/bin/env python3
"""Tries every shape in test/largest_plans.py with all the proofs that the quotas allow. Saving them
takes some minutes, so the gate doesn't run this. After `stet build`, run it on an empty database:

    DATA=$(mktemp -d) PORT=8090 PROGRAM=tmp/main kit/bin/with-database slow/plans.py
"""
import pathlib, sys

sys.path.insert(0, str(pathlib.Path(__file__).parent.parent / "test"))
from largest_plans import PORT, SHAPES, Project, add_accounts, check, serving

with serving(PORT):
    ann = add_accounts()
    for shape in SHAPES:
        check(ann, shape, Project(600, 25_000, 100_000), seconds=1)
        check(ann, shape, Project(10_000, 25_000, 100_000), seconds=120)
