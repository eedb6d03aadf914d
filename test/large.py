#!/usr/bin/env python3
"""Runs $PROGRAM on large archives, in which it has to count exactly the planted differences."""
import fcntl
import os
import pty
import re
import select
import struct
import subprocess
import termios
import time

import made_up_archive


def wait_for(keyboard, text):
    output = b""
    # Spaces may be drawn by moving the cursor.
    while text.encode() not in re.sub(rb"(\x1b\[[0-9;?]*[A-Za-z]| )+", b" ", output):
        assert select.select([keyboard], [], [], 60)[0], f"expected {text} in {output}"
        output += os.read(keyboard, 65536)


def check(folder, pages, rows, unread_share=0):
    differences = made_up_archive.make(folder, pages, rows, unread_share)
    keyboard, terminal = pty.openpty()
    fcntl.ioctl(terminal, termios.TIOCSWINSZ, struct.pack("4H", 24, 100, 0, 0))
    started = time.monotonic()
    program = subprocess.Popen([os.environ["PROGRAM"], folder], stdin=terminal, stdout=terminal)
    try:
        wait_for(keyboard, f" {differences:,} open")
        loaded = time.monotonic()
        os.write(keyboard, b"\ri")
        wait_for(keyboard, "✓ illegible")
        print(f"{folder}: {loaded - started:.2f} s to start, {time.monotonic() - loaded:.2f} s to settle")
        os.write(keyboard, b"q")
        assert program.wait(30) == 0
    finally:
        program.kill()


check("many-pages", 2000, 50)
check("one-long-page", 1, 2000)
check("many-marked-pages", 2000, 50, unread_share=0.05)
check("one-long-marked-page", 1, 2000, unread_share=0.05)
