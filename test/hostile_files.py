#!/usr/bin/env python3
# Shows the built program, PROGRAM, the files that a fake disk can't: the largest flake that opens,
# with every line padded, huge files, a named pipe and links. None may crash or hang it.
import fcntl, os, pty, random, select, struct, termios, time

REDRAW = "\x0c"


def solid_flake(rings):
    """The save of a whole hexagon, which is the longest for its size."""
    drawing, tints = [], []
    for row in range(-rings, rings + 1):
        away = abs(row)
        count = 2 * rings + 1 - away
        if row == 0:
            line = "-" * (2 * rings) + "*" + "-" * (2 * rings)
        else:
            cells = ["*"] * count
            cells[rings - away], cells[rings] = ("\\", "/") if row < 0 else ("/", "\\")
            line = " ".join(cells)
        drawing.append(" " * away + line + "\n")
        tints.append(" " * away + " ".join("a" * count) + "\n")
    return "".join(drawing) + "\nWeather 100% -20C\na 60% -2C\n\n" + "".join(tints)


def write(name, contents):
    with open(name, "wb") as file:
        file.write(contents)


def press(keys, expected):
    """Types these keys, and waits until the screen has these words."""
    os.write(terminal, (keys + REDRAW).encode())
    start, output = time.monotonic(), b""
    while expected.encode() not in output:
        assert time.monotonic() - start < 30, f"it didn't show {expected}"
        if select.select([terminal], [], [], 1)[0]:
            output += os.read(terminal, 1 << 16)
    print(f"{expected}: {time.monotonic() - start:.2f} s")


largest = solid_flake(1000).encode()
padded = b"".join(line.ljust(4003) + b"\r\n" for line in largest.splitlines())
write("snowflake-1.txt", b"\xef\xbb\xbf" + padded)
write("snowflake-2.txt", solid_flake(1001).encode())
write("snowflake-3.txt", random.Random(1).randbytes(50_000_000))
write("snowflake-4.txt", b"\n" * 32_000_000)
write("snowflake-5.txt", b"*\n" * 16_000_000)
write("snowflake-6.txt", b"*\n\nWeather 90% -14C\n" + b"a 90% -14C\n" * 2_800_000)
write("snowflake-7.txt", b"")
os.truncate("snowflake-7.txt", 100 << 30)  # This takes no room on the disk.
os.mkfifo("snowflake-8.txt")
os.symlink("/dev/zero", "snowflake-9.txt")
os.symlink("snowflake-10.txt", "snowflake-10.txt")
write(b"not text \xff", b"")

child, terminal = pty.fork()
if child == 0:
    fcntl.ioctl(0, termios.TIOCSWINSZ, struct.pack("HHHH", 24, 80, 0, 0))
    os.execv(os.environ["PROGRAM"], [os.environ["PROGRAM"]])

try:
    press("", "Growing")
    press(" a", "Can't open snowflake-10.txt")
    for number in range(9, 1, -1):
        press("\x1b[D", f"Can't open snowflake-{number}.txt")
    press("\x1b[D", "snowflake-1.txt (1 of 10)")
    press("\r", "Paused")
    press("s", "Saved snowflake-11.txt")
    press("s", "Already in snowflake-11.txt")
    with open("snowflake-11.txt", "rb") as file:
        assert file.read() == largest, "the largest flake changed"
finally:
    os.kill(child, 9)
    os.waitpid(child, 0)
    os.remove("snowflake-7.txt")
