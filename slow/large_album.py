#!/usr/bin/env python3
# Takes 20 households and 50 pictures of 2 MB each through every command of the built program, and
# checks that none of them holds 2 GB of memory.
# Run it in an empty folder, with the program's path in PROGRAM, a free port in PORT and that port's
# http address in URL, as for a script in test/.
import pathlib
import shutil
import sys

sys.dont_write_bytecode = True
sys.path.insert(0, str(pathlib.Path(__file__).resolve().parent.parent / "test"))
import album

if shutil.disk_usage(".").free < 4 * 10**9:
    sys.exit("the books need 4 GB of free disk")

album.check_every_command(households=20, photos=50, max_bytes=2 * 10**9)
