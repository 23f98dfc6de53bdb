#!/usr/bin/env python3
"""Asks the built server for plans, in the shapes that are slowest to plan. It tries each with 600
claims and one at the quotas, and slow/plans.py tries the rest. It prints how long each request took."""
import time
from concurrent.futures import ThreadPoolExecutor
from support.server import PORT, QUOTAS, add_accounts, call, serving
from support.shapes import SHAPES, Project, check_plans, no_gap_enough


def check_that_others_go_on(ann, at, plan):
    """Asks for a plan on each of the server's cores. A write and a read both end before any does."""
    with ThreadPoolExecutor(4) as pool:
        plans = [pool.submit(call, ann, "GET", f"{at}/plan") for _ in range(4)]
        time.sleep(1)
        call(ann, "PUT", f"{at}/goals/1", status=204)
        call(ann, "GET", f"{at}/members")
        assert not any(each.done() for each in plans)
        assert all(each.result() == plan for each in plans)


with serving(PORT):
    ann, _ = add_accounts()
    for shape in SHAPES:
        check_plans(ann, shape, Project(600, 1500, 6000), seconds=1)
    check_that_others_go_on(ann, *check_plans(ann, no_gap_enough, Project(*QUOTAS), seconds=120))
