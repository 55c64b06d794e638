# What the scripts that draw large seasons share. Their audits are their own.
import collections
import datetime
import json
import os
import pathlib
import subprocess


class Calendar:
    """Numbers the days from a season's first night, which is day 0."""

    def __init__(self, first_night):
        self.first_night = datetime.date.fromisoformat(first_night)

    def date(self, day):
        return str(self.first_night + datetime.timedelta(day))

    def nights(self, first, count):
        return {"first": self.date(first), "last": self.date(first + count - 1)}


Run = collections.namedtuple("Run", ["results", "cpu_seconds"])


def draw(source, seed, time_limit=None, file=None):
    """Runs the built program, $PROGRAM, which has to succeed within the time limit, in seconds.

    The input is given on standard input, or saved as `file` if that's named.
    """
    command = [os.environ["PROGRAM"], "--seed", seed, "--json"]
    piped = json.dumps(source).encode()
    if file:
        pathlib.Path(file).write_bytes(piped)
        command, piped = [*command, file], b""

    start = children_cpu_seconds()
    printed = subprocess.check_output(command, input=piped, timeout=time_limit)
    return Run(json.loads(printed), children_cpu_seconds() - start)


def children_cpu_seconds():
    times = os.times()
    return times.children_user + times.children_system
