#!/bin/sh
# README.md shows two demo files whole, and the account that the command really prints.
set -e
python3 - "$PROGRAM" <<'END'
import subprocess, sys
from pathlib import Path
from textwrap import indent

readme = Path("README.md").read_text()
account = subprocess.check_output([sys.argv[1], "demo/tugs.json", "--party", "Owner"], text=True)
for shown in [Path("demo/tugs.json").read_text(), account, Path("demo/main.stet").read_text()]:
    assert indent(shown, "    ") in readme, f"README.md should show:\n{shown}"
END
