#!/usr/bin/env python3
"""A station whose terminal is paused, as by Ctrl-S, mustn't hold up another station's receipt."""
import os, pathlib, pty, subprocess, termios

PROGRAM = os.environ["PROGRAM"]

press = pathlib.Path("press")
press.write_text("#!/bin/sh\necho oil 200\n")
press.chmod(0o755)

_keyboard, paused_terminal = pty.openpty()
termios.tcflow(paused_terminal, termios.TCOOFF)


def post(mill, ticket, kg, within, output):
    line = f"{mill} post {ticket} --grower Ali --kg {kg} --variety menara --within {within}"
    return subprocess.Popen([PROGRAM, *line.split(), "--press", "./press"],
                            stdout=output, stderr=output, text=True)


def expect_share(mill, paused_load, share):
    """Posts 600 kg that's soon due, and then another load from the paused terminal."""
    subprocess.run([PROGRAM, mill, "init", "--capacity", "1000"], check=True)
    with post(mill, "a", 600, "4s", subprocess.PIPE) as station:
        station.stderr.readline()  # The load is posted by now.
        with post(mill, *paused_load, paused_terminal) as paused:
            try:
                receipt, _ = station.communicate(timeout=30)
                assert paused.poll() is None, f"{mill}: the terminal wasn't paused"
            finally:
                station.kill()
                paused.kill()

    assert receipt.endswith(f"share   {share} L\n"), (mill, receipt)


expect_share("repeats-a-post", ("a", 600, "1h"), "200.000")
expect_share("fills-the-batch", ("b", 400, "1h"), "120.000")
expect_share("meets-a-deadline", ("b", 200, "0s"), "150.000")
