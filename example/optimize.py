#!/usr/bin/env python3
"""A toy optimizer. It swaps plots within rows so that varieties meet new neighbors, forever."""
import os, random, signal, time
from check import ROWS, VARIETIES, repeats

def announce():
    with open("field.csv.new", "w") as file:
        file.writelines(",".join(row) + "\n" for row in field)
    os.rename("field.csv.new", "field.csv")
    print("LAYOUT field.csv")

def request_stop(*_):
    global is_stopping
    is_stopping = True

is_stopping = False
signal.signal(signal.SIGTERM, request_stop)
field = [list(VARIETIES) for _ in range(ROWS)]
best = repeats(field)
announce()
while not is_stopping:
    for _ in range(20):
        row = random.choice(field)
        a, b = random.sample(range(len(row)), 2)
        row[a], row[b] = row[b], row[a]
        if repeats(field) > best:
            row[a], row[b] = row[b], row[a]
        best = repeats(field)
    announce()
    time.sleep(0.2)
announce()
