#!/usr/bin/env python3
"""Packs and counts millions of ballots with the built program, and checks each number that it
prints against a plain recount of the text."""
import os
import re
import subprocess
from collections import Counter
from itertools import combinations


def run(*arguments, **options):
    return subprocess.run([os.environ["PROGRAM"], *arguments], check=True, **options)


def read_ballots(path):
    with open(path) as file:
        lines = (line.strip() for line in file if not line.startswith("#"))
        names = next(lines).removeprefix("candidates: ").split(", ")
        counts = Counter(lines)
    return names, [([] if line == "1:" else line.split(", "), n) for line, n in counts.items()]


def tally(ballots, standing):
    """Returns the votes of each standing candidate, and then the exhausted ballots."""
    votes = dict.fromkeys([*standing, None], 0)
    for ranking, copies in ballots:
        votes[top_choice(ranking, standing)] += copies
    return list(votes.values())


def top_choice(ranking, standing):
    for name in ranking:
        if name in standing:
            return name
    return None


def table_numbers(text):
    rows = [re.split(r" {2,}", line.strip()) for line in text.splitlines()]
    return [int(cell.replace(",", "")) for row in rows for cell in row[1::2]]


def check(ballot_count, candidate_count):
    with open("ballots", "w") as file:
        run("make", f"--ballots={ballot_count}", f"--candidates={candidate_count}", stdout=file)
    run("pack", "ballots", "-o", "tree")
    assert os.path.getsize("tree") < os.path.getsize("ballots") / 5

    # A pipe is read in order, and a file by all cores at once.
    with open("ballots", "rb") as text, open("tree", "rb") as tree:
        piped = run("pack", "-", "-o", "/dev/stdout", input=text.read(), capture_output=True)
        assert piped.stdout == tree.read()

    names, ballots = read_ballots("ballots")
    options = ["--withdrawn", names[1], "--tie-order", ",".join(reversed(names))]
    report = run("count", "tree", *options, capture_output=True).stdout
    assert report == run("count", "ballots", *options, capture_output=True).stdout
    assert report == run("count", "-", *options, input=piped.stdout, capture_output=True).stdout

    _, *rounds, conclusion, pairs = report.decode().split("\n\n")
    standing = names[:1] + names[2:]
    expected = [n for pair in combinations(standing, 2) for n in tally(ballots, pair)]
    assert table_numbers(pairs) == expected, pairs

    for text in rounds:
        *votes, exhausted = tally(ballots, standing)
        expected = [*votes, exhausted, ballot_count]
        is_won = 2 * max(votes) > sum(votes)
        assert is_won == (text is rounds[-1]), text
        if is_won:
            assert conclusion.startswith(f"Winner: {standing[votes.index(max(votes))]}, ")
        else:
            loser = [name for name, n in zip(standing, votes) if n == min(votes)][-1]
            assert f"\n  {loser} is dropped" in text, text
            pile = [ballot for ballot in ballots if top_choice(ballot[0], standing) == loser]
            standing.remove(loser)
            expected += tally(pile, standing)
        assert table_numbers(text) == expected, text


check(5_000_000, 9)
check(30_000, 30)  # Some of these rankings are too long for one word.
