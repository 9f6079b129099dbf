#!/usr/bin/env python3
"""Packs and counts millions of ballots with the built program, and checks each number that it
prints against a plain recount of the text."""
import os
from collections import Counter
from itertools import combinations

from tool import run, table_numbers


def read_ballots(path):
    with open(path) as file:
        lines = (line.strip() for line in file if not line.startswith("#"))
        names = next(lines).removeprefix("candidates: ").split(", ")
        counts = Counter(lines)
    return names, [([] if line == "1:" else line.split(", "), n) for line, n in counts.items()]


def tally(ballots, standing):
    """Returns the votes of each standing candidate, and then the exhausted ballots."""
    votes = dict.fromkeys([*standing, None], 0)
    for ranking, copies in ballots:
        votes[top_choice(ranking, standing)] += copies
    return list(votes.values())


def top_choice(ranking, standing):
    for name in ranking:
        if name in standing:
            return name
    return None


def check(ballot_count, candidate_count):
    with open("ballots", "w") as file:
        run("make", f"--ballots={ballot_count}", f"--candidates={candidate_count}", stdout=file)
    run("pack", "ballots", "-o", "tree")
    assert os.path.getsize("tree") < os.path.getsize("ballots") / 5

    # A pipe is read in order, and a file by all cores at once.
    with open("ballots", "rb") as text, open("tree", "rb") as tree:
        piped = run("pack", "-", "-o", "/dev/stdout", input=text.read())
        assert piped.stdout == tree.read()

    names, ballots = read_ballots("ballots")
    options = ["--withdrawn", names[1], "--tie-order", ",".join(reversed(names))]
    report = run("count", "tree", *options).stdout
    assert report == run("count", "ballots", *options).stdout
    assert report == run("count", "-", *options, input=piped.stdout).stdout

    _, *rounds, conclusion, pairs = report.decode().split("\n\n")
    standing = names[:1] + names[2:]
    expected = [n for pair in combinations(standing, 2) for n in tally(ballots, pair)]
    assert table_numbers(pairs) == expected, pairs

    for text in rounds:
        *votes, exhausted = tally(ballots, standing)
        expected = [*votes, exhausted, ballot_count]
        is_won = 2 * max(votes) > sum(votes)
        assert is_won == (text is rounds[-1]), text
        if is_won:
            assert conclusion.startswith(f"Winner: {standing[votes.index(max(votes))]}, ")
        else:
            loser = [name for name, n in zip(standing, votes) if n == min(votes)][-1]
            assert f"\n  {loser} is dropped" in text, text
            pile = [ballot for ballot in ballots if top_choice(ballot[0], standing) == loser]
            standing.remove(loser)
            expected += tally(pile, standing)
        assert table_numbers(text) == expected, text


def check_total(ballot_count):
    """Gives a total to the list that `check` left, and then spoils it in each way."""
    with open("ballots", "rb") as file, open("tree", "rb") as tree:
        whole, packed = b"ballots: %d\n" % ballot_count + file.read(), tree.read()
    last_line = whole.rindex(b"\n", 0, -1) + 1

    for text, exit_code, message in [
        (whole, 0, "Packed"),
        (whole[:-1], 1, "cut short"),
        (whole[:last_line], 1, f"is {ballot_count}, but its ballots add up to {ballot_count - 1}"),
        (whole[:last_line] + b"#N/A\n", 1, f"line {ballot_count + 3}: a comment needs a space"),
    ]:
        with open("stated", "wb") as file:
            file.write(text)
        for source, piped in [("stated", b""), ("-", text)]:
            result = run("pack", source, "-o", "tree", input=piped, exit_code=exit_code)
            assert message in result.stderr.decode(), result
            with open("tree", "rb") as tree:
                assert tree.read() == packed


check(5_000_000, 9)
check_total(5_000_000)
check(30_000, 30)  # Some of these rankings are too long for one word.
