#!/usr/bin/env python3
# Checks that the built program, PROGRAM, follows a link to a save only inside its working folder,
# and that a link's name isn't free for a new save.
import os
from terminals import LEFT, Terminal

os.mkdir("flakes")
for path in ["flakes/best.txt", "outside.txt"]:
    with open(path, "w") as file:
        file.write("*\n\nWeather 90% -14C\na 90% -14C\n\na\n")
os.symlink("best.txt", "flakes/snowflake-1.txt")
os.symlink("../outside.txt", "flakes/snowflake-2.txt")

with Terminal(folder="flakes") as terminal:
    terminal.wait_for("Growing")
    terminal.expect_after("a", "Can't open snowflake-2.txt")
    terminal.expect_after(LEFT, "snowflake-1.txt (1 of 2)")
    terminal.expect_after("as", "Saved snowflake-3.txt")
