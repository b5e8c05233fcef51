# Runs the built program, $PROGRAM, for the other scripts. Its file is "town", in the current folder.
import os
import subprocess


# Line endings and a byte-order mark are written and read just as they are.
def write_town(text):
    with open("town", "w", encoding="utf-8", newline="") as file:
        file.write(text)


def read_town():
    with open("town", encoding="utf-8", newline="") as file:
        return file.read()


# With `town`, the file is given that text first.
def zoning(today, *arguments, town=None):
    if town is not None:
        write_town(town)
    command = [os.environ["PROGRAM"], "town", *map(str, arguments), "--today", str(today)]
    return subprocess.run(command, capture_output=True, text=True)
