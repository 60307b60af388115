#!/usr/bin/env python3
# Runs the built program, PROGRAM, on real terminals that take its output slowly or not at all, and
# checks that keys still act when they're pressed. The cases run side by side.
import fcntl, os, pty, select, signal, struct, subprocess, termios, time
from concurrent.futures import ThreadPoolExecutor

RIGHT, LEFT = "\x1b[C", "\x1b[D"
FULL_SPEED = None


class Link:
    """A flake of several rings and its vapor, on a terminal that has been slow for a while."""

    def __init__(self, folder, columns, rows, bytes_per_second):
        os.mkdir(folder)
        self.save_path = f"{folder}/snowflake-1.txt"
        self.terminal, far_end = pty.openpty()
        fcntl.ioctl(far_end, termios.TIOCSWINSZ, struct.pack("HHHH", rows, columns, 0, 0))
        self.child = subprocess.Popen(
            [os.environ["PROGRAM"]],
            cwd=folder,
            env={**os.environ, "TERM": "xterm-256color", "COLORTERM": "truecolor"},
            stdin=far_end,
            stdout=far_end,
            start_new_session=True,
        )
        os.close(far_end)
        self.output, self.bytes_per_second = bytearray(), FULL_SPEED
        self.wait(30, until=lambda: b"Growing" in self.output)
        self.press("f", 8)
        self.bytes_per_second = bytes_per_second
        self.press("fv", 5)

    def wait(self, seconds, until=lambda: False):
        """Takes output for this long, and returns whether `until` came true first."""
        end = time.monotonic() + seconds
        while time.monotonic() < end and not until():
            size = 1 << 16
            if self.bytes_per_second is not FULL_SPEED:
                time.sleep(0.01)
                size = self.bytes_per_second // 100
            if size > 0 and select.select([self.terminal], [], [], 0.01)[0]:
                try:
                    self.output += os.read(self.terminal, size)
                except OSError:  # The program has ended.
                    pass
        return until()

    def press(self, keys, then_wait=0):
        os.write(self.terminal, keys.encode())
        self.wait(then_wait)

    def save(self):
        self.press("s")
        assert self.wait(2, until=lambda: os.path.exists(self.save_path)), "s was late"
        with open(self.save_path) as file:
            return file.read()

    def saved_rings(self):
        return self.save().split("\n\n")[0].count("\n") // 2


def a_question_lapses(link):
    link.press("n", 6)
    link.press("y")
    assert link.saved_rings() > 3, "a late y discarded the flake"


def a_question_is_answered(link):
    link.press("n", 2)
    link.press("y")
    assert link.saved_rings() == 0, "y didn't start a speck"


def a_weather_leaves_its_band(link):
    link.child.send_signal(signal.SIGWINCH)  # Neither a resize nor Ctrl-L may hold a key up.
    link.press("\x0c" + RIGHT, 3.5)
    link.press(LEFT)
    assert "90% -11C" in link.save(), "the band is missing"

    link.press(" ")
    link.output, link.bytes_per_second = bytearray(), FULL_SPEED
    assert link.wait(2, until=lambda: b"Saved" in link.output), "the picture didn't catch up"


def quitting_is_prompt(link):
    link.press("qy")
    assert link.wait(3, until=lambda: link.child.poll() == 0), "it didn't quit"


def run(number, case, *terminal):
    link = Link(f"case-{number}", *terminal)
    try:
        case(link)
    finally:
        link.child.kill()
        link.child.wait()


slow, stalled = (200, 56, 10_000), (80, 24, 0)
cases = [
    (a_question_lapses, *slow),
    (a_question_is_answered, *slow),
    (a_weather_leaves_its_band, *slow),
    (a_weather_leaves_its_band, *stalled),
    (quitting_is_prompt, *slow),
]

with ThreadPoolExecutor(len(cases)) as pool:
    outcomes = [pool.submit(run, number, *case) for number, case in enumerate(cases)]

for (case, *terminal), outcome in zip(cases, outcomes):
    print(case.__name__, terminal, repr(outcome.exception() or "passed"))
assert not any(outcome.exception() for outcome in outcomes)
