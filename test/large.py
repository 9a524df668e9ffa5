#!/usr/bin/env python3
"""Adjudicates large studies with the built program, $PROGRAM, on a pseudo-terminal."""
import collections
import csv
import fcntl
import hashlib
import json
import os
import pty
import re
import select
import signal
import struct
import subprocess
import termios
import time
from pathlib import Path

MARK = re.compile(r"\{([^|}]*)\|([^}]*)\}")


def adjudicate(study, keys, kill_at=None, size=(40, 120)):
    """Types the keys once the first screen is up, and returns the seconds they took.

    It then types q, or kills the program as soon as that has drawn the text `kill_at`.
    """
    began = time.monotonic()
    keyboard, terminal = pty.openpty()
    fcntl.ioctl(terminal, termios.TIOCSWINSZ, struct.pack("4H", *size, 0, 0))
    arguments = [os.environ["PROGRAM"], f"{study}/amina", f"{study}/brian", f"{study}/out"]
    program = subprocess.Popen(arguments, stdin=terminal, stdout=terminal, stderr=terminal)
    os.close(terminal)

    def read():
        assert select.select([keyboard], [], [], 120)[0], "the program is stuck"
        try:
            return os.read(keyboard, 65536)
        except OSError:
            return b""  # On Linux, this says that the program has closed the terminal.

    try:
        screen = b""
        while b"ruled" not in screen:
            more = read()
            assert more, screen
            screen += more
        shown = time.monotonic()
        os.write(keyboard, keys.encode() + (b"" if kill_at else b"q"))
        while more := read():
            screen += more
            if kill_at and kill_at.encode() in screen:
                program.kill()
        ending = -signal.SIGKILL if kill_at else 0
        assert program.wait() == ending and b"panic" not in screen, screen[-2000:]
    finally:
        program.kill()
    print(f"{study}: started in {shown - began:.2f} s, "
          f"and took {time.monotonic() - shown:.2f} s for {len(keys)} keys and the results")
    return time.monotonic() - shown


def write_study(study, names, first, second):
    for researcher, text in [("amina", first), ("brian", second)]:
        Path(study, researcher).mkdir(parents=True, exist_ok=True)
        for name in names:
            Path(study, researcher, name).write_text(text, encoding="utf-8")


def check_results(study, names, first, second):
    """Checks the spelling, and that marks.csv has each original mark once."""
    plain = MARK.sub(r"\2", first)
    for name in names:
        agreed = Path(study, "out/agreed", name).read_text(encoding="utf-8")
        assert MARK.sub(r"\2", agreed) == plain

    with open(f"{study}/out/marks.csv", encoding="utf-8", newline="") as file:
        rows = list(csv.DictReader(file))
    assert all(plain[int(row["start"]):int(row["end"])] == row["phrase"] for row in rows)
    for researcher, text in [("amina", first), ("brian", second)]:
        listed = collections.defaultdict(list)
        for row in rows:
            if row["marked_by"] in (researcher, "both"):
                listed[row["transcript"]].append((row["label"], row["phrase"]))
        assert listed == dict.fromkeys(names, MARK.findall(text))
    return rows


def rule_all_but(study, rows, open_count):
    """Writes rulings.json as it would be near the end of the work, with no fingerprints."""
    cases = {}
    for row in rows:
        if row["case"] and row["marked_by"] != "adjudicator":
            case = cases.setdefault(row["case"], {
                "transcript": row["transcript"], "line": int(row["line"]), "phrase": row["phrase"],
                "first": [], "second": [], "ruling": "first",
            })
            case["first" if row["marked_by"] == "amina" else "second"].append({
                "start": int(row["start"]), "end": int(row["end"]),
                "label": row["label"], "phrase": row["phrase"],
            })
    Path(study, "out/rulings.json").write_text(json.dumps({
        "researchers": {"first": "amina", "second": "brian"},
        "rulings": list(cases.values())[:-open_count],
        "set_aside": [],
    }))


# 50 transcripts, with 270,000 words and 20,000 cases between them.
names = [f"{number}.txt" for number in range(50)]
filler = "KEVO: jana tulikuwa tao na Mũthoni tukakosa gari ya kurudi mtaa\n" * 2
first = "".join(f"{filler}{{a|poa}} {{b|msee}} {{c|kula fare{n}}} yangu\n" for n in range(200))
second = "".join(f"{filler}{{a|poa}} {{c|msee}} {{c|kula}} {{d|fare{n}}} yangu\n" for n in range(200))
write_study("many", names, first, second)
adjudicate("many", "12be..\r")
rows = check_results("many", names, first, second)
assert {row["ruling"] for row in rows} == {"", "amina", "brian", "both", "adjusted"}

rule_all_but("many", rows, 20)
figures = Path("many/out/figures.txt").read_text()
adjudicate("many", "12" * 10)
assert all(row["status"] != "undecided" for row in check_results("many", names, first, second))
assert Path("many/out/figures.txt").read_text() == figures

# The same words and cases as one long transcript, which is then corrected halfway down.
first, second = first * 50, second * 50
write_study("long", ["one.txt"], first, second)
adjudicate("long", "")
rule_all_but("long", check_results("long", ["one.txt"], first, second), 20)
adjudicate("long", "")
adjudicate("long", "12" * 10)
rulings = json.loads(Path("long/out/rulings.json").read_text())["rulings"]
leading_up = MARK.sub(r"\2", first)[:rulings[-1]["first"][-1]["end"]]
assert rulings[-1]["fingerprint"] == hashlib.sha256(leading_up.encode()).hexdigest()

for speaker, open_count in [("DOGO", 10000), ("KEVO", 0)]:
    for researcher, text in [("amina", first), ("brian", second)]:
        half = len(text) // 2
        corrected = text[:half] + text[half:].replace("KEVO", speaker, 1)
        Path("long", researcher, "one.txt").write_text(corrected, encoding="utf-8")
    adjudicate("long", "")
    with open("long/out/marks.csv", encoding="utf-8", newline="") as file:
        still_open = {int(row["case"]) for row in csv.DictReader(file) if row["status"] == "undecided"}
    assert still_open == set(range(20001 - open_count, 20001))

# One line, in which a chain of 20,000 overlapping marks is a single case.
first = "{a|poa sana} " * 10000 + "poa\n"
second = "poa" + " {a|sana poa}" * 10000 + "\n"
write_study("chain", ["one.txt"], first, second)
adjudicate("chain", "]]be,,\r")
assert {row["case"] for row in check_results("chain", ["one.txt"], first, second)} == {"1"}

# That case twice, with an adjustment that's carried to the second.
write_study("chains", ["one.txt", "two.txt"], first, second)
adjudicate("chains", "sae,,\r")
rows = check_results("chains", ["one.txt", "two.txt"], first, second)
assert sum(row["marked_by"] == "adjudicator" for row in rows) == 20000

# One dispute 10,000 times. A step on them all, or its undo, takes about as long as a save, even
# when as many rulings are set aside.
tick_all = "s" + "a\x1b[6~" * 400
for greeting, keys, ruling in [("Sasa", "1", "amina"), ("Poa", "e\x1b[C\r", "adjusted"), ("Eeh", "2u", "")]:
    first = f"OTI: {greeting} {{address|msee}} wangu.\n" * 10000
    second = first.replace("address", "noun")
    write_study("alike", ["one.txt"], first, second)
    assert adjudicate("alike", tick_all + keys) < 10
    assert {row["ruling"] for row in check_results("alike", ["one.txt"], first, second)} == {ruling}

# One key ticks a list of 5,000 that's been paged through, and the step on them survives a kill.
first = "OTI: Sasa {address|msee}.\n" * 5000
second = first.replace("address", "noun")
write_study("whole", ["one.txt"], first, second)
assert adjudicate("whole", "s" + "\x1b[6~" * 384 + "A2", kill_at="version.", size=(24, 80)) < 10
adjudicate("whole", "")
assert {row["ruling"] for row in check_results("whole", ["one.txt"], first, second)} == {"brian"}
