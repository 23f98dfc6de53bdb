#!/usr/bin/env python3
"""Tries every shape in test/support/shapes.py with all the proofs that the quotas allow. Saving them
takes some minutes, so the gate doesn't run this. After `stet build`, run it on an empty database:

    DATA=$(mktemp -d) PORT=8090 PROGRAM=tmp/main kit/bin/with-database slow/plans.py
"""
import pathlib, sys

sys.path.insert(0, str(pathlib.Path(__file__).parent.parent / "test"))
from support.server import MAX_PROOFS, MAX_USES, PORT, QUOTAS, add_accounts, serving
from support.shapes import SHAPES, Project, check_plans

with serving(PORT):
    ann, _ = add_accounts()
    for shape in SHAPES:
        check_plans(ann, shape, Project(600, MAX_PROOFS, MAX_USES), seconds=1)
        check_plans(ann, shape, Project(*QUOTAS), seconds=120)
