#!/usr/bin/env python3
"""Loads millions of cast vote records with the built program, and checks each number in its report
against a plain reading of their ranks. Then it tries links, pipes and very many files."""
import csv
import io
import os
import random
import re
import resource
from collections import Counter
from itertools import combinations

from tool import run, table_numbers

NAMES = ["Smith, Jo", "Ben", 'Cy "The Guy', '"Dee" Dee', "Zoë O'Neill", "Flo", "Write-in"]
CAUSES = ["blank", "overvote", "skipped ranks", "out of choices"]
CELLS = NAMES * 2 + NAMES[:3] + ["", "", "", " ", "undervote", "UnderVote", "OVERVOTE", " Ben "]
NOTES = ["", "", "", "Ben", 'torn,\r\nmarked "copy"', "\n\n1,Ben,,,,,\n"]
RANKS = [f"Rank {number}" for number in range(1, 7)]


def load(*arguments, **options):
    return run("load", "--names", "names", "--ranks", "Rank", *arguments, **options)


def contents(path):
    with open(path, "rb") as file:
        return file.read()


def write(path, text):
    with open(path, "w", newline="", encoding="utf-8") as file:
        file.write(text)


def csv_row(cells, ending):
    out = io.StringIO()
    csv.writer(out).writerow(cells)
    return out.getvalue().removesuffix("\r\n") + ending


def write_precinct(path, row_count, rng):
    """Returns how many rows have each list of ranks. Each file has its own layout."""
    ending, note_at = rng.choice(["\n", "\r\n"]), rng.randrange(len(RANKS) + 1)

    def row(ranks, note):
        return csv_row([*ranks[:note_at], note, *ranks[note_at:]], ending)

    kinds = [tuple(rng.choices(CELLS, k=len(RANKS))) for _ in range(3000)]
    kinds = [kind[:at] + ("",) * (len(RANKS) - at) for kind in kinds for at in [rng.randrange(9)]]
    rows = {row(kind, rng.choice(NOTES)): kind for kind in kinds}
    chosen = rng.choices(list(rows), k=row_count)
    write(path, rng.choice(["", "\ufeff"]) + row(RANKS, "Note") + "".join(chosen))
    counts = Counter()
    for text, copies in Counter(chosen).items():
        counts[rows[text]] += copies
    return counts


def ballot(cells, overvote, max_skips):
    """Returns the names before the stop, and the cause. It looks for the stop in a pattern of the
    ranks, where - is skipped, x is an overvote and n is a name."""
    cells = [cell.strip() for cell in cells]
    symbols = {"": "-", "undervote": "-", "overvote": "x"}
    pattern = "".join(symbols.get(cell.lower(), "n") for cell in cells)
    stops = [(len(cells), 2, "out of choices" if pattern.strip("-") else "blank")]
    if max_skips is not None and (gap := re.search("-" * (max_skips + 1) + "[nx]", pattern)):
        stops.append((gap.end() - 1, 0, "skipped ranks"))
    if overvote == "stop" and "x" in pattern:
        stops.append((pattern.index("x"), 1, "overvote"))
    end, _, cause = min(stops)
    return tuple(cell for cell in cells[:end] if cell in NAMES), cause


def tally(ballots, standing):
    """Returns the votes of each standing candidate, and then the exhausted ballots by cause."""
    counts = dict.fromkeys([*standing, *CAUSES], 0)
    for (choices, cause), copies in ballots.items():
        counts[next((name for name in choices if name in standing), cause)] += copies
    return [counts[name] for name in standing], [counts[cause] for cause in CAUSES]


def check_grid(options, standing, rounds):
    """Python's reader finds the report's own names and numbers in the table from --csv."""
    output = run("count", "tree", *options, "--csv").stdout.decode()
    labels = [*standing, "(exhausted)", *[f"(exhausted: {cause})" for cause in CAUSES], "(total)"]
    columns = [["Candidate", *labels, "(result)"]]
    for text in rounds:
        heading, *lines = text.splitlines()
        count = 1 + next(at for at, line in enumerate(lines) if "(total)" in line)
        shown = dict(re.split(r" {2,}", line.strip()) for line in lines[:count])
        shown |= {f"(exhausted: {cause})": shown[cause] for cause in CAUSES}
        cells = [shown.get(label, "").replace(",", "") for label in labels]
        leader = max(zip(standing, cells), key=lambda pair: int(pair[1] or 0))[0]
        drop = re.search(r"^  (.* is dropped)", text, re.MULTILINE)
        columns.append([heading, *cells, drop[1] if drop else f"{leader} wins"])
    rows = [list(row) for row in zip(*columns)]
    assert list(csv.reader(io.StringIO(output), strict=True)) == rows, output
    assert output == "".join(csv_row(row, "\n") for row in rows), output


def check(files, records, overvote, max_skips, withdrawn):
    rules = ["--overvote", overvote] + ([] if max_skips is None else ["--max-skips", str(max_skips)])
    cast = sum(records.values())
    load(*files, *rules, f"--ballots={cast}", "-o", "tree")
    options = [f"--withdrawn={name}" for name in withdrawn] + [f"--tie-order={n}" for n in NAMES]
    heading, *rounds, _, pairs = run("count", "tree", *options).stdout.decode().split("\n\n")
    assert heading.splitlines()[:2] == [f"Ballots cast: {cast:,}", f"Loaded with: {' '.join(rules)}"]

    ballots = Counter()
    for cells, copies in records.items():
        ballots[ballot(cells, overvote, max_skips)] += copies
    standing = [name for name in NAMES if name not in withdrawn]
    check_grid(options, standing, rounds)
    duels = [tally(ballots, pair) for pair in combinations(standing, 2)]
    assert table_numbers(pairs) == [n for votes, causes in duels for n in [*votes, sum(causes)]]

    for text in rounds:
        votes, causes = tally(ballots, standing)
        expected = [*votes, sum(causes), *causes, cast]
        assert (2 * max(votes) > sum(votes)) == (text is rounds[-1]), text
        if text is not rounds[-1]:
            standing.pop(votes.index(min(votes)))
            later_votes, later_causes = tally(ballots, standing)
            votes.remove(min(votes))
            expected += [b - a for a, b in zip(votes, later_votes)]
            expected.append(sum(later_causes) - sum(causes))
        assert table_numbers(text) == expected, text


def check_paths(path):
    """No link or pipe gets a file counted twice or replaced, and a pipe gives the same ballots."""
    text = contents(path)
    os.symlink(path, "soft_link")
    os.link(path, "hard_link")
    for alias in ["soft_link", "hard_link", os.path.abspath(path)]:
        assert b"given twice" in load(path, alias, "-o", "new", exit_code=2).stderr
        assert b"would replace" in load(path, "-o", alias, exit_code=2).stderr
    assert b"isn't a packed file" in load("/dev/stdin", "-o", path, input=text, exit_code=2).stderr
    assert contents(path) == text and not os.path.exists("new")

    load(path, "-o", "from_file")
    load("/dev/stdin", "-o", "from_pipe", input=text)
    assert contents("from_file") == contents("from_pipe")


def check_many_files(count):
    """There may be more precincts than the program can have open at once."""
    for number in range(count):
        write(f"small{number}", "Rank 1,Rank 2\nBen,\n")
    resource.setrlimit(resource.RLIMIT_NOFILE, (count // 2, count // 2))
    load(*[f"small{number}" for number in range(count)], f"--ballots={count}", "-o", "tree")


rng = random.Random(1)
write("names", "\n".join(NAMES))
files = [f"precinct{number}" for number in range(4)]
counts = [write_precinct(path, n, rng) for path, n in zip(files, [50_000, 0, 950_000, 4_000_000])]
check(files, sum(counts, Counter()), "stop", 1, withdrawn=["Ben"])
for overvote in ["stop", "skip"]:
    for at, max_skips in enumerate([None, 0, 1, 2]):
        check(files[:1], counts[0], overvote, max_skips, withdrawn=rng.sample(NAMES, at))
check_paths(files[0])
check_many_files(1000)
