"""Runs test/model.py on more seeds than the gate has time for."""
import os
import runpy

os.environ.setdefault("SEEDS", "3 4 5 6 7 8 9 10")
runpy.run_module("model")
