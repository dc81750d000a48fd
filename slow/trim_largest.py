#!/usr/bin/env python3
"""Builds the largest tank with the largest trim allowance, and without, which takes about a minute.

Run it in an empty folder, with the built program's path in $PROGRAM.
"""
import pathlib
import sys

sys.path.insert(0, str(pathlib.Path(__file__).resolve().parent.parent / "test"))
from tanks import scattered
from workshop import check_trimming

check_trimming("largest", scattered(100_000, 100_000, 200), 200)
