# What the scripts share: the built program, and the sample's stand-in printer.
import os
import pathlib
import subprocess
import sys
import time

sys.path.insert(0, str(pathlib.Path(__file__).resolve().parent.parent / "sample"))
import printer


# Returns the printer's orders by their ids, to look at or to change.
def start_printer():
    printer.start(int(os.environ["PORT"]))
    return printer.orders


# Runs a command, which has to succeed with no warning, and returns what it printed.
def memoir(*arguments):
    settings = {**os.environ, "PRINTER_URL": os.environ["URL"], "PRINTER_TOKEN": "placeholder-token"}
    started = time.monotonic()
    run = subprocess.run([os.environ["PROGRAM"], *arguments], env=settings, capture_output=True, text=True)
    print(f"{' '.join(arguments)}: {time.monotonic() - started:.1f} s")
    assert (run.returncode, run.stderr) == (0, ""), run.stdout + run.stderr
    return run.stdout
