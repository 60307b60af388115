#!/usr/bin/env python3
# Checks that the built program, PROGRAM, gives a real terminal back at Ctrl-Z and at q, even if
# that terminal is behind. The cases run side by side.
import os, re, tempfile, textwrap
from concurrent.futures import ThreadPoolExecutor
from terminals import CTRL_Z, FULL_SPEED, Terminal

LEAVE_SCREEN, CLEAR_SCREEN, END_OF_FRAME = "\x1b[?1049l", "\x1b[2J", "\x1b[?2026l"
STROKES = {"─": "-", "╲": "\\", "╱": "/", "*": "*"}


def without_escapes(text):
    return re.sub(r"\x1b\[[^A-Za-z]*[A-Za-z]", "", text)


def grow_six_rings(terminal):
    def has_six_rings():
        lately = terminal.output[-100_000:].decode(errors="ignore")
        return "*" + "──" * 6 in without_escapes(lately)

    terminal.wait_for("Growing")
    terminal.press("f")
    assert terminal.wait(40, until=has_six_rings), "it didn't grow"
    terminal.press("f")


def drawing_of(frame):
    """The ice in a frame that has every row, written as a save writes it."""
    rows = [without_escapes(row) for row in re.split(r"\x1b\[\d+;1H", frame)]
    lines = ["".join(STROKES.get(glyph, " ") for glyph in row).rstrip() for row in rows]
    return textwrap.dedent("\n".join(lines)).strip("\n")


def ctrl_z_and_fg(columns, rows, bytes_per_second):
    folder = tempfile.mkdtemp(dir=".")

    # This shell has no line editor, so it sends no escape sequences and sets no modes of its own.
    with Terminal(columns, rows, folder, command=["dash", "-i"]) as shell:
        shell.press('"$PROGRAM"\n')
        grow_six_rings(shell)
        shell.press(" s")  # The save records which flake has to come back.
        shell.wait_for("Paused")
        if bytes_per_second is not FULL_SPEED:
            shell.bytes_per_second = bytes_per_second
            shell.press("v", 1)  # It's now partway through a long frame.

        shell.output.clear()
        shell.press(CTRL_Z)
        shell.wait_for("Stopped")
        shell.wait(1)
        _, on_shell = shell.output.decode(errors="ignore").split(LEAVE_SCREEN)
        assert re.fullmatch(r"\s*\[1\][ +]*Stopped +\S+\s+\$ ", on_shell), repr(on_shell[:300])
        assert shell.modes() == shell.first_modes, "the shell didn't get its modes back"

        shell.output.clear()
        shell.press("fg\n")
        shell.wait_for("Paused", 90)
        frame = shell.output.decode(errors="ignore").split(CLEAR_SCREEN)[-1].split(END_OF_FRAME)[0]
        with open(f"{folder}/snowflake-1.txt") as save:
            assert drawing_of(frame) == save.read().split("\n\n")[0], "that isn't the same flake"


def quitting_while_stalled():
    folder = tempfile.mkdtemp(dir=".")
    with Terminal(folder=folder) as terminal:
        grow_six_rings(terminal)
        terminal.bytes_per_second = 0
        terminal.press("v", 10)
        terminal.press("sq")
        is_saved = terminal.wait(2, until=lambda: os.path.exists(f"{folder}/snowflake-1.txt"))
        assert is_saved, "s was late"

        terminal.bytes_per_second = FULL_SPEED
        terminal.wait_for(LEAVE_SCREEN)
        assert terminal.wait(5, until=lambda: terminal.child.poll() == 0), "it didn't end with 0"
        assert terminal.modes() == terminal.first_modes, "the terminal wasn't put back"


with ThreadPoolExecutor(3) as pool:
    for outcome in [
        pool.submit(ctrl_z_and_fg, 80, 24, FULL_SPEED),
        pool.submit(ctrl_z_and_fg, 200, 56, 10_000),
        pool.submit(quitting_while_stalled),
    ]:
        outcome.result()
