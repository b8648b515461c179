"""Runs the built program, $PROGRAM, and takes its report apart for the scripts in this folder."""
import collections
import os
import re
import subprocess

RANKS = {"LIKELY LEAKS": "likely", "LEAKS THAT NEED AN EXCEPTION": "exception", "UNEXAMINED": "unexamined"}

# `line` is None for a finding about a whole file. Each step of the trail is a line and what happens there.
Finding = collections.namedtuple("Finding", "path line rank message trail")

# `counts` has the last line's numbers of likely leaks, leaks that need an exception, and what's unexamined.
Report = collections.namedtuple("Report", "findings counts last_line")


def run(*arguments, exit_codes=(0, 1, 3), cwd=None):
    output = subprocess.run([os.environ["PROGRAM"], *arguments], cwd=cwd, capture_output=True, text=True)
    assert output.returncode in exit_codes, (arguments, output.returncode, output.stderr)
    *lines, last_line = output.stdout.splitlines()
    counts = tuple(int(number.replace(",", "")) for number in re.findall(r" (\d[\d,]*) ", last_line.partition(":")[2]))
    findings = findings_in(lines)
    assert counts == tuple(sum(finding.rank == rank for finding in findings) for rank in RANKS.values()), last_line
    return Report(findings, counts, last_line)


def findings_in(lines):
    findings = []
    for text in lines:
        if text in RANKS:
            rank = RANKS[text]
        elif found := re.match(r"(\S+?)(?::(\d+))?: (.*)", text):
            findings.append(Finding(found[1], found[2] and int(found[2]), rank, found[3], []))
        elif step := re.match(r" +(\d+)  (.*?) +\|", text):
            findings[-1].trail.append((int(step[1]), step[2]))
    return findings


def is_unreached(finding):
    """Whether it only says that no route leads to an open, which no real run can confirm."""
    return finding.rank == "unexamined" and "no route to this line" in finding.message
