#!/usr/bin/env python3
# Shows the built program, PROGRAM, the files that a fake disk can't: the largest flake that opens,
# with every line padded, huge files, a named pipe and links. None may crash or hang it.
import os, random, time
from terminals import ENTER, LEFT, Terminal


def solid_flake(rings):
    """The save of a whole hexagon, which is the longest for its size."""
    drawing, tints = [], []
    for row in range(-rings, rings + 1):
        away = abs(row)
        count = 2 * rings + 1 - away
        if row == 0:
            line = "-" * (2 * rings) + "*" + "-" * (2 * rings)
        else:
            cells = ["*"] * count
            cells[rings - away], cells[rings] = ("\\", "/") if row < 0 else ("/", "\\")
            line = " ".join(cells)
        drawing.append(" " * away + line + "\n")
        tints.append(" " * away + " ".join("a" * count) + "\n")
    return "".join(drawing) + "\nWeather 100% -20C\na 60% -2C\n\n" + "".join(tints)


def write(name, contents):
    with open(name, "wb") as file:
        file.write(contents)


def press(keys, expected):
    """Types these keys, and prints how long it took to show these words."""
    start = time.monotonic()
    terminal.expect_after(keys, expected)
    print(f"{expected}: {time.monotonic() - start:.2f} s")


largest = solid_flake(1000).encode()
padded = b"".join(line.ljust(4003) + b"\r\n" for line in largest.splitlines())
write("snowflake-1.txt", b"\xef\xbb\xbf" + padded)
write("snowflake-2.txt", solid_flake(1001).encode())
write("snowflake-3.txt", random.Random(1).randbytes(50_000_000))
write("snowflake-4.txt", b"\n" * 32_000_000)
write("snowflake-5.txt", b"*\n" * 16_000_000)
write("snowflake-6.txt", b"*\n\nWeather 90% -14C\n" + b"a 90% -14C\n" * 2_800_000)
write("snowflake-7.txt", b"")
os.truncate("snowflake-7.txt", 100 << 30)  # This takes no room on the disk.
os.mkfifo("snowflake-8.txt")
os.symlink("/dev/zero", "snowflake-9.txt")
os.symlink("snowflake-10.txt", "snowflake-10.txt")
write(b"not text \xff", b"")

try:
    with Terminal() as terminal:
        press("", "Growing")
        press(" a", "Can't open snowflake-10.txt")
        for number in range(9, 1, -1):
            press(LEFT, f"Can't open snowflake-{number}.txt")
        press(LEFT, "snowflake-1.txt (1 of 10)")
        press(ENTER, "Paused")
        press("s", "Saved snowflake-11.txt")
        press("s", "Already in snowflake-11.txt")
    with open("snowflake-11.txt", "rb") as file:
        assert file.read() == largest, "the largest flake changed"
finally:
    os.remove("snowflake-7.txt")
