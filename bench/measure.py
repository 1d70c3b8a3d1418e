"""Times each command on a book from bench/breed.py.

Usage: python3 bench/measure.py PROGRAM BOOK [RUNS [OPTION...]]
"""
import os
import subprocess
import sys
import tempfile
import time

program, book = sys.argv[1:3]
runs = int(sys.argv[3]) if len(sys.argv) > 3 else 5


def run(arguments):
    with tempfile.TemporaryFile() as output:
        start = time.monotonic()
        child = subprocess.Popen([program, *arguments, *sys.argv[4:]], stdout=output)
        _, status, usage = os.wait4(child.pid, 0)
        seconds = time.monotonic() - start
        assert status == 0
        output.seek(0)
        checksum = subprocess.check_output("cksum", stdin=output).split()[0].decode()
    return seconds, usage.ru_utime + usage.ru_stime, usage.ru_maxrss // 1024, checksum


last_tags = [row.split(",")[0] for row in subprocess.check_output(["tail", "-50", book], text=True).splitlines()]
plans = [["plan", "--limit", "6.25%", "--capacity", capacity] for capacity in ("1000000", "84", "60")]
for command in (["inbreeding"], ["matings", "--limit", "6.25%"], ["kinship", last_tags[0], last_tags[40]], *plans):
    results = sorted(run([command[0], book, *command[1:]]) for _ in range(runs))
    seconds, cpu, megabytes, checksum = results[runs // 2]
    print(f"{command[0]:10} {seconds:7.3f} s {cpu:7.2f} s of CPU {megabytes:5} MB  output {checksum}")
