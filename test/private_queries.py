#!/usr/bin/env python3
"""Fails if a keeper can call a query that the proofs in src/privacy.stet leave out."""
import pathlib
import re

source = pathlib.Path(__file__).resolve().parent.parent / "src"
open_to_keepers = {
    f"{file.stem}.{name}"
    for file in source.glob("**/*.stet")
    for name, parameters in re.findall(r"export query (\w+)\(([^)]*)", file.read_text("utf-8"))
    if not re.search(r": Staff\b", parameters)
}
proved = set(re.findall(r"=> :\w+\((\w+\.\w+)\(", (source / "privacy.stet").read_text("utf-8")))

assert proved, "Found no queries in src/privacy.stet."
assert open_to_keepers == proved, f"src/privacy.stet differs in {sorted(open_to_keepers ^ proved)}."
