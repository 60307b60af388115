# A real terminal for the scripts in this folder to run the built program on.
import fcntl, os, pty, select, struct, subprocess, termios, time

PROGRAM = os.environ["PROGRAM"]
RIGHT, LEFT, ENTER, CTRL_L, CTRL_Z = "\x1b[C", "\x1b[D", "\r", "\x0c", "\x1a"
FULL_SPEED = None


class Terminal:
    """Runs a command in 24-bit color. Use it in a `with`, whose end stops the command.

    It takes output only while it waits, at `bytes_per_second`, and adds that to `output`.
    """

    def __init__(self, columns=80, rows=24, folder=".", command=(PROGRAM,)):
        self.output, self.bytes_per_second = bytearray(), FULL_SPEED
        self.near_end, far_end = pty.openpty()
        fcntl.ioctl(far_end, termios.TIOCSWINSZ, struct.pack("HHHH", rows, columns, 0, 0))
        self.first_modes = self.modes()
        self.child = subprocess.Popen(
            command,
            cwd=folder,
            env={**os.environ, "TERM": "xterm-256color", "COLORTERM": "truecolor", "PS1": "$ "},
            stdin=far_end,
            stdout=far_end,
            stderr=far_end,
            start_new_session=True,
            preexec_fn=lambda: fcntl.ioctl(0, termios.TIOCSCTTY, 0),
        )
        os.close(far_end)

    def __enter__(self):
        return self

    def __exit__(self, *_):
        self.child.kill()
        os.close(self.near_end)
        self.child.wait()

    def modes(self):
        return termios.tcgetattr(self.near_end)

    def wait(self, seconds, until=lambda: False):
        """Takes output for this long, and returns whether `until` came true first."""
        end = time.monotonic() + seconds
        while time.monotonic() < end and not until():
            size = 1 << 16
            if self.bytes_per_second is not FULL_SPEED:
                time.sleep(0.01)
                size = self.bytes_per_second // 100
            if size > 0 and select.select([self.near_end], [], [], 0.01)[0]:
                try:
                    self.output += os.read(self.near_end, size)
                except OSError:  # The command has ended.
                    pass
        return until()

    def wait_for(self, words, seconds=30):
        is_shown = self.wait(seconds, until=lambda: words.encode() in self.output)
        assert is_shown, f"it didn't show {words}, but ended with {bytes(self.output[-300:])}"

    def press(self, keys, then_wait=0):
        os.write(self.near_end, keys.encode())
        self.wait(then_wait)

    def expect_after(self, keys, words):
        """Types these keys, and waits until a whole new screen has these words."""
        self.output.clear()
        self.press(keys + CTRL_L)
        self.wait_for(words)
