#!/usr/bin/env python3
"""Asks about all the domestic pairs under 990,000 relationships that are slow to search."""
from service import PROMPTLY, call, new_service
from shapes import add_tower

with new_service() as ann:
    tower = add_tower(ann)
    for question in ["detours", "peering-preview/200001/200002", "peering-ranking", "peering-plan?steps=1"]:
        assert call(ann, f"{tower}/{question}", status=422, within=PROMPTLY)["code"] == "too_large"
    assert call(ann, f"{tower}/routes/200001/200002")["path"] == [200_001, 99_000, 200_002]
