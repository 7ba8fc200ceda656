"""Runs the built program for the scripts in this folder, and reads what it prints."""
import os
import subprocess
import tempfile
from collections import namedtuple
from dataclasses import dataclass
from decimal import Decimal

# Heights print to this, in meters. One that's near a half may print either way.
TICK = Decimal("0.00001")

# A row of the table of heights. `change` is as printed, or None without --start.
Row = namedtuple("Row", "name height change is_fixed")

# A thread's row of --stats.
Tally = namedtuple("Tally", "thread adjustments corrections_sent letters_sent letters_received")


@dataclass
class Result:
    code: int
    stdout: str
    stderr: str

    def section(self, index):
        """Returns the lines of one of the output's parts, which blank lines divide."""
        assert self.stdout, self.stderr
        return self.stdout.split("\n\n")[index].splitlines()

    def ending(self):
        """Returns the exit code, and "Settled" or "NOT SETTLED"."""
        return self.code, self.section(0)[0].split(":")[0]

    def rows(self):
        heading, *rows = self.section(1)
        has_changes = "change (mm)" in heading
        return [
            Row(name, Decimal(height), rest[0] if has_changes else None, "fixed" in rest)
            for name, height, *rest in map(str.split, rows)
        ]

    def heights(self):
        return {row.name: row.height for row in self.rows()}

    def findings(self):
        """Returns the lines that --class added."""
        return self.section(-1)

    def tallies(self):
        """Returns the table of --stats for each run, with a Tally for each thread."""
        tables = []
        for words in map(str.split, self.stderr.replace(",", "").splitlines()):
            if words[0] == "thread":
                tables.append([])
            elif words[0].isdigit():
                tables[-1].append(Tally(*map(int, words)))
        return tables

    def thread_counts(self):
        return [len(table) for table in self.tallies()]


def run(survey, options="", saved=None, cores=None, stdout=subprocess.PIPE, timeout=120):
    """`saved` is the text for --start, and `cores` is how many the machine should seem to have."""
    command = [os.environ["PROGRAM"], *options.split()]
    env = os.environ | ({"STET_CORES": str(cores)} if cores else {})
    with tempfile.NamedTemporaryFile("w") as file:
        if saved is not None:
            file.write(saved)
            file.flush()
            command += ["--start", file.name]
        done = subprocess.run(
            command, input=survey, stdout=stdout, stderr=subprocess.PIPE, text=True, timeout=timeout, env=env
        )
    return Result(done.returncode, done.stdout, done.stderr)
