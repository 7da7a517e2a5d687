#!/usr/bin/env python3
"""A toy checker. Each row needs every variety once, and the score counts repeated neighbors."""
import sys

ROWS = 6
VARIETIES = [f"W{n:02}" for n in range(1, 21)]

def repeats(field):
    pairs = [frozenset(pair) for row in field for pair in zip(row, row[1:])]
    return len(pairs) - len(set(pairs))

if __name__ == "__main__":
    with open(sys.argv[1]) as file:
        field = [line.split(",") for line in file.read().splitlines()]
    if len(field) != ROWS or any(sorted(row) != VARIETIES for row in field):
        sys.exit("each row needs every variety once")
    print(repeats(field))
