#!/usr/bin/env python3
"""Runs $PROGRAM on large archives, in which it has to count exactly the planted differences,
and save exactly the agreed text."""
import contextlib
import fcntl
import itertools
import os
import pathlib
import pty
import random
import re
import select
import struct
import subprocess
import termios
import time

import made_up_archive


def wait_for(keyboard, text):
    output = b""
    # Spaces may be drawn by moving the cursor.
    while text.encode() not in re.sub(rb"(\x1b\[[0-9;?]*[A-Za-z]| )+", b" ", output):
        assert select.select([keyboard], [], [], 60)[0], f"expected {text} in {output}"
        output += os.read(keyboard, 65536)


@contextlib.contextmanager
def running(folder):
    keyboard, terminal = pty.openpty()
    fcntl.ioctl(terminal, termios.TIOCSWINSZ, struct.pack("4H", 24, 100, 0, 0))
    program = subprocess.Popen([os.environ["PROGRAM"], folder], stdin=terminal, stdout=terminal)
    try:
        yield keyboard
        os.write(keyboard, b"q")
        assert program.wait(30) == 0
    finally:
        program.kill()


def put_a_row_above_each_page(folder):
    for path in pathlib.Path(folder, "volunteers").iterdir():
        header, *lines = path.read_text().splitlines(keepends=True)
        pages = itertools.groupby(lines, lambda line: line.split(",")[0])
        path.write_text(header + "".join(f"{page},NK,NK,Lodger\n" + "".join(rows) for page, rows in pages))


def check(folder, pages, rows, unread_share=0):
    differences = made_up_archive.make(folder, pages, rows, unread_share)
    started = time.monotonic()
    with running(folder) as keyboard:
        wait_for(keyboard, f" {differences:,} open")
        loaded = time.monotonic()
        os.write(keyboard, b"\ri")
        wait_for(keyboard, "✓ illegible")
        print(f"{folder}: {loaded - started:.2f} s to start, {time.monotonic() - loaded:.2f} s to settle")

    # The ruling has to follow its rows, though they moved while the program wasn't running.
    put_a_row_above_each_page(folder)
    with running(folder) as keyboard:
        wait_for(keyboard, f" {differences - 1:,} open")


def with_dittos(lines, ditto):
    """Returns a file's rows, with this ditto, if any, for each entry that repeats on its page."""
    rows = [line.split(",") for line in lines]
    typed = rows[:1]
    for above, (page, *cells) in zip(rows, rows[1:]):
        if ditto and page == above[0]:
            cells = [ditto if cell and cell == top else cell for cell, top in zip(cells, above[1:])]
        typed.append([page] + cells)
    return typed


def check_saving(folder, pages, rows, dittos=(None, None)):
    """Both copies have the original, except that Ben misreads the first age."""
    rng = random.Random(1881)
    names = [f"f{number:04}" for number in range(pages)]
    lines = [",".join([name] + row) for name in names for row in made_up_archive.original_page(rng, rows)]
    ada, ben = (with_dittos(lines, ditto) for ditto in dittos)
    ben[0][5] += "0"
    os.makedirs(f"{folder}/volunteers")
    for volunteer, typed in [("ada", ada), ("ben", ben)]:
        text = "".join(",".join(row) + "\n" for row in typed) + "[end]\n"
        pathlib.Path(folder, "volunteers", f"{volunteer}.csv").write_text(made_up_archive.HEADER + text)

    with running(folder) as keyboard:
        wait_for(keyboard, " 1 open")
        os.write(keyboard, b"\r1")
        wait_for(keyboard, "✓ ada is right")
        os.write(keyboard, b"\x1b")
        wait_for(keyboard, "(ready)")
        started = time.monotonic()
        os.write(keyboard, b"w")
        wait_for(keyboard, "written, 0 held back")
        print(f"{folder}: {time.monotonic() - started:.2f} s to save")

    header = made_up_archive.HEADER.replace("\n", ",basis\n")
    agreed = f"{lines[0]},settled\n" + "".join(f"{line},agreed\n" for line in lines[1:])
    statuses = "".join(f"{name},ready\n" for name in names)
    assert pathlib.Path(folder, "review/agreed.csv").read_bytes().decode() == header + agreed
    assert pathlib.Path(folder, "review/status.csv").read_bytes().decode() == "page,status\n" + statuses


def check_ruling_out(folder, rows):
    """Ben skips the first of a great many Dunns, and dittos the rest."""
    people = [f"Inmate {number},Inmate,M,{number % 80},,Kent\n" for number in range(rows)]
    surnames = {"ada": ["Hall"] + ["Dunn"] * (rows - 1), "ben": ["Hall", None] + ['"'] * (rows - 2)}
    os.makedirs(f"{folder}/volunteers")
    for volunteer, column in surnames.items():
        text = "".join(f"p1,{surname},{person}" for surname, person in zip(column, people) if surname)
        pathlib.Path(folder, "volunteers", f"{volunteer}.csv").write_text(made_up_archive.HEADER + text)

    with running(folder) as keyboard:
        wait_for(keyboard, " 1 open")
        started = time.monotonic()
        os.write(keyboard, b"\r2")
        wait_for(keyboard, '" (Hall)')
        print(f"{folder}: {time.monotonic() - started:.2f} s to rule out")

    with running(folder) as keyboard:
        wait_for(keyboard, f" {rows - 2:,} open")


check("many-pages", 2000, 50)
check("one-long-page", 1, 2000)
check("many-marked-pages", 2000, 50, unread_share=0.05)
check("one-long-marked-page", 1, 2000, unread_share=0.05)
check_saving("many-ready-pages", 2000, 50)
check_saving("one-long-ready-page", 1, 2000)
check_saving("many-dittoed-pages", 2000, 50, dittos=('"', "do"))
check_saving("one-long-dittoed-page", 1, 2000, dittos=(None, '"'))
check_ruling_out("one-long-household", 2000)
