"""What the scripts share for running the built program and reading its report."""
import os
import re
import subprocess


def run(*arguments, exit_code=0, stdout=subprocess.PIPE, **options):
    command = [os.environ["PROGRAM"], *arguments]
    result = subprocess.run(command, stdout=stdout, stderr=subprocess.PIPE, **options)
    assert result.returncode == exit_code, result
    return result


def table_numbers(text):
    """Returns the numbers in a part of the report, whose columns are names and numbers in turn."""
    rows = [re.split(r" {2,}", line.strip()) for line in text.splitlines()]
    return [int(cell.replace(",", "")) for row in rows for cell in row[1::2]]
