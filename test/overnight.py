#!/usr/bin/env python3
"""Types into the built program, $PROGRAM, over forty thousand files, and checks what it prints."""
import csv
import fcntl
import os
import pty
import select
import struct
import subprocess
import termios
import unicodedata

SHOTS = [f"sh{number:03}" for number in range(10, 260, 10)]
LAYERS = ["beauty", "depth", "matte", "trees"]


def path(shot, version, layer, frame):
    return f"renders/{shot}/{version}/{layer}/{shot}_{layer}_{version}.{frame}.exr"


def render():
    for shot in SHOTS:
        for version in ["v009", "v010"]:
            for layer in LAYERS:
                os.makedirs(f"renders/{shot}/{version}/{layer}")
                for frame in range(1001, 1201):
                    with open(path(shot, version, layer, frame), "wb") as file:
                        file.truncate(50_000)


def render_named_layers(folder, shot_word, layer_word):
    """Renders five layers of 100 shots, with any accents decomposed, and removes one frame.

    Returns the rows that ask for them all, and the gap that p should print.
    """
    os.mkdir(folder)
    named = [(f"{shot_word} {n}", f"{layer_word} {part}") for n in range(100) for part in "abcde"]
    for shot, layer in named:
        for frame in range(1001, 1081):
            with open(decomposed(f"{folder}/{shot}_{layer}_v2.{frame}.exr"), "wb") as file:
                file.truncate(50_000)

    shot, layer = decomposed(f"{shot_word} 7"), decomposed(f"{layer_word} c")
    os.remove(f"{folder}/{shot}_{layer}_v2.1004.exr")
    return [[*name, "1001-1080"] for name in named], [[shot, "v2", layer, "1004"]]


def read_screen(keyboard):
    assert select.select([keyboard], [], [], 60)[0], "the program stopped drawing"
    try:
        return os.read(keyboard, 65536)
    except OSError:  # This is how Linux says that the program has closed the terminal.
        return b""


def printed_after(keys, arguments, once_open):
    """Runs the program with its screen on a terminal and its output in a file."""
    keyboard, terminal = pty.openpty()
    fcntl.ioctl(terminal, termios.TIOCSWINSZ, struct.pack("4H", 24, 80, 0, 0))
    with open("report.txt", "w") as report:
        program = subprocess.Popen(
            [os.environ["PROGRAM"], *arguments],
            stdin=terminal,
            stdout=report,
            start_new_session=True,
            preexec_fn=lambda: fcntl.ioctl(0, termios.TIOCSCTTY, 0),
        )
    os.close(terminal)

    try:
        screen = b""
        while b"sequences" not in screen:
            drawn = read_screen(keyboard)
            assert drawn, f"the program ended after drawing {screen}"
            screen += drawn
        once_open()
        os.write(keyboard, keys)
        while read_screen(keyboard):
            pass
        assert program.wait(60) == 0
    finally:
        program.kill()
        os.close(keyboard)

    with open("report.txt", encoding="utf-8") as report:
        return [line.rstrip("\n").split("\t") for line in report]


def check(keys, expected, arguments=("renders",), once_open=lambda: None):
    printed = printed_after(keys, arguments, once_open)
    assert printed == expected, f"{keys} printed {printed}"


def decomposed(text):
    return unicodedata.normalize("NFD", text)


def save_sheet(rows):
    """Saves as a spreadsheet does, by renaming a new file over the old one."""
    with open("new.csv", "w", encoding="utf-8-sig", newline="") as file:
        csv.writer(file).writerows([["Shot", "Layer", "Frames"], *rows])
    os.replace("new.csv", "sheet.csv")


render()
for frame in [1001, 1050, 1051, 1052, 1200]:
    os.remove(path("sh020", "v010", "beauty", frame))
os.truncate(path("sh020", "v010", "depth", 1100), 0)
os.truncate(path("sh030", "v010", "trees", 1010), 900)
os.utime(path("sh030", "v010", "trees", 1011), (0, 0))

gaps = [["sh020", "v010", "beauty", "1001,1050-1052,1200"], ["sh020", "v010", "depth", "1100"]]
check(b"p\r", gaps)
check(b"P\r", gaps + [["sh030", "v010", "trees", "1010-1011"]])
check(b"rn\r", [[shot, "v009" if shot == "sh020" else "v010", "1001-1200"] for shot in SHOTS])
check(b"/sh020\r\rs\r", [
    ["sh020", "v010", "1002-1049,1053-1099,1101-1199"],
    ["sh020", "v009", "1001,1050-1052,1100,1200"],
])
check(b"p\r", gaps, ["renders", "--pattern", "{shot}_{layer}_v{version}.{frame}.*"])
check(b"q", [])

# Of these 500 rows on twos, 400 never started.
unstarted = [f"sh{number}" for number in range(300, 400)]
save_sheet([shot, layer, "1001-1399x2"] for shot in SHOTS + unstarted for layer in LAYERS)
gaps = [[shot, "v010", layer, "1201-1399x2"] for shot in SHOTS for layer in LAYERS]
gaps[4] = ["sh020", "v010", "beauty", "1001,1051,1201-1399x2"]
gaps += [[shot, "-", layer, "1001-1399x2"] for shot in unstarted for layer in LAYERS]
check(b"p\r", gaps, ["renders", "--sheet", "sheet.csv"])

# The largest ranges come in a sheet that's saved while the program runs.
os.mkdir("empty")
largest = [["sh010", "", "1-999999999999"], ["sh020", "", "1-199999x2"]]
gaps = [[shot, "-", "main", frames] for shot, _, frames in largest]
check(b"rp\r", gaps, ["empty", "--sheet", "sheet.csv"], lambda: save_sheet(largest))

# Only their rows can tell that these names are layers. The sheet is saved while the program runs.
rows, gaps = render_named_layers("named", "title", "logo")
check(b"rp\r", gaps, ["named", "--sheet", "sheet.csv"], lambda: save_sheet(rows))

# The files spell each é as two characters, and the sheet as one.
rows, gaps = render_named_layers("accents", "générique", "détail")
save_sheet(rows)
check(b"rp\r", gaps, ["accents", "--sheet", "sheet.csv"])
