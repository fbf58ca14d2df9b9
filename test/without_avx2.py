#!/usr/bin/env python3
# Runs edge_columns.stet as a processor without AVX2 would. A program for x86-64 has a second copy
# of its loops for those, which no other test reaches.
#
# A program may only use AVX2 if the instruction `xgetbv` says that the system saves its registers.
# So this builds one, and replaces that instruction with an answer of no.

import os
import platform
import subprocess
import sys
import tempfile
from pathlib import Path

XGETBV = bytes.fromhex("0f 01 d0")
ANSWER_NO = bytes.fromhex("31 c0 90")  # xor eax, eax; nop

if (platform.system(), platform.machine()) != ("Linux", "x86_64"):
    Path(os.environ["SKIP_FILE"]).write_text("it edits a program for Linux on x86-64")
    sys.exit(0)

with tempfile.TemporaryDirectory() as folder:
    program = Path(folder, "edge_columns")
    subprocess.run(["stet", "build", "test/edge_columns.stet", "-o", program], check=True)

    code = program.read_bytes()
    if code.count(XGETBV) != 1:
        sys.exit(f"expected one xgetbv in the program, but found {code.count(XGETBV)}")

    program.write_bytes(code.replace(XGETBV, ANSWER_NO))
    subprocess.run([program], check=True)
