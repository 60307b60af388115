#!/usr/bin/env python3
# Runs the built program, PROGRAM, on real terminals that take its output slowly or not at all, and
# checks that keys still act when they're pressed. The cases run side by side.
import os, signal
from concurrent.futures import ThreadPoolExecutor
from terminals import CTRL_L, FULL_SPEED, LEFT, RIGHT, Terminal


class Link(Terminal):
    """The program in a folder of its own."""

    def __init__(self, folder, columns, rows):
        os.mkdir(folder)
        self.save_path = f"{folder}/snowflake-1.txt"
        super().__init__(columns, rows, folder)

    def grow_and_slow_down(self, bytes_per_second):
        """Grows several rings, shows the vapor, and has the terminal be slow for a while."""
        self.wait_for("Growing")
        self.press("f", 8)
        self.bytes_per_second = bytes_per_second
        self.press("fv", 5)

    def save(self):
        self.press("s")
        assert self.wait(2, until=lambda: os.path.exists(self.save_path)), "s was late"
        with open(self.save_path) as file:
            return file.read()

    def saved_rings(self):
        return self.save().split("\n\n")[0].count("\n") // 2


def a_question_lapses(link):
    link.press("n", 6)
    link.press("y")
    assert link.saved_rings() > 3, "a late y discarded the flake"


def a_question_is_answered(link):
    link.press("n", 2)
    link.press("y")
    assert link.saved_rings() == 0, "y didn't start a speck"


def a_weather_leaves_its_band(link):
    link.child.send_signal(signal.SIGWINCH)  # Neither a resize nor Ctrl-L may hold a key up.
    link.press(CTRL_L + RIGHT, 3.5)
    link.press(LEFT)
    assert "90% -11C" in link.save(), "the band is missing"

    link.press(" ")
    link.output, link.bytes_per_second = bytearray(), FULL_SPEED
    assert link.wait(2, until=lambda: b"Saved" in link.output), "the picture didn't catch up"


def quitting_is_prompt(link):
    link.press("qy")
    assert link.wait(3, until=lambda: link.child.poll() == 0), "it didn't quit"


def run(number, case, columns, rows, bytes_per_second):
    with Link(f"case-{number}", columns, rows) as link:
        link.grow_and_slow_down(bytes_per_second)
        case(link)


slow, stalled = (200, 56, 10_000), (80, 24, 0)
cases = [
    (a_question_lapses, *slow),
    (a_question_is_answered, *slow),
    (a_weather_leaves_its_band, *slow),
    (a_weather_leaves_its_band, *stalled),
    (quitting_is_prompt, *slow),
]

with ThreadPoolExecutor(len(cases)) as pool:
    outcomes = [pool.submit(run, number, *case) for number, case in enumerate(cases)]

for (case, *terminal), outcome in zip(cases, outcomes):
    print(case.__name__, terminal, repr(outcome.exception() or "passed"))
assert not any(outcome.exception() for outcome in outcomes)
