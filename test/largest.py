#!/usr/bin/env python3
# Runs the largest grid through each command of the built program, $PROGRAM, and checks the files
# with a reader of its own.
import os
import random
import re
import string
import struct
import subprocess

SIDE = 255


def run(exit_code, *arguments):
    command = [os.environ["PROGRAM"], *arguments]
    result = subprocess.run(command, capture_output=True, text=True, timeout=60)
    assert result.returncode == exit_code, (arguments, result.returncode, result.stderr)
    return result.stdout


def checksum(data, total=0):
    for byte in data:
        total = ((total >> 1 | (total & 1) << 15) + byte) & 0xFFFF
    return total


def entries(rows):
    """Returns (label, start, answer) for each answer, in the order of a file's clues."""
    runs = []
    columns = ["".join(column) for column in zip(*rows)]
    for direction, lines in (("Across", rows), ("Down", columns)):
        for at, line in enumerate(lines):
            for found in re.finditer(r"[^.]{2,}", line):
                square = (at, found.start()) if direction == "Across" else (found.start(), at)
                runs.append((square, direction, found.group()))
    numbers = {square: at + 1 for at, square in enumerate(sorted({run[0] for run in runs}))}
    return [(f"{numbers[s]} {d}", (s, d), answer) for s, d, answer in sorted(runs)]


def read_puz(path):
    """Returns the rows and the clues of a file that has no title, notes or sections."""
    with open(path, "rb") as file:
        data = file.read()
    width, height, count = struct.unpack_from("<BBH", data, 0x2C)
    size = width * height
    strings = data[0x34 + 2 * size :].split(b"\0")
    assert len(strings) == count + 5
    assert checksum(data[0x2C : 0x34 + 2 * size] + b"".join(strings)) == data[0] + 256 * data[1]
    rows = [data[at : at + width].decode() for at in range(0x34, 0x34 + size, width)]
    return rows, [clue.decode() for clue in strings[3 : 3 + count]]


# A black square on every third diagonal gives the most answers, and nearly all are repeats.
random.seed(1)
rows = [
    "".join("." if (r + c) % 3 == 2 else random.choice(string.ascii_uppercase) for c in range(SIDE))
    for r in range(SIDE)
]
before = entries(rows)
assert len(before) > 43_000

# Each clue mentions the answer before it.
clues = [f"Clue N{at}; not {before[at - 1][0]}" for at in range(len(before))]
with open("a.txt", "w") as file:
    print("Grid:", *rows, sep="\n", file=file)
    for direction in ("Across", "Down"):
        print(f"{direction}:", file=file)
        for (label, _, _), clue in zip(before, clues):
            if label.endswith(direction):
                print(f"{label.split()[0]}. {clue}", file=file)

run(0, "build", "a.txt", "-o", "a.puz")
assert read_puz("a.puz") == (rows, clues)
assert run(0, "print", "a.puz").count("Clue N") == len(clues)
assert run(0, "print", "a.puz", "--boxes", "--grid").count("\n") == 3 * SIDE + 1

# One more black square near the top shifts nearly every number. The answers that it cuts are gone,
# and all of the others stay where they were.
report = run(1, "revise", "a.puz", "--set", "r1c1=#", "-o", "b.puz")
new_rows, new_clues = read_puz("b.puz")
assert new_rows == ["." + rows[0][1:]] + rows[1:]
labels = {(start, answer): label for label, start, answer in entries(new_rows)}
expected = []
for at, (_, start, answer) in enumerate(before):
    target = before[at - 1]
    if (start, answer) in labels:
        mention = labels.get(target[1:], "[{}?] {}".format(*target[0].split()))
        expected.append(f"Clue N{at}; not {mention}")
    else:
        assert clues[at].split(";")[0] + ";" in report
assert new_clues == expected and len(expected) == len(clues) - 2

# The report shows each clue whose mention was changed.
changes = report.split("Mentions changed:\n")[1].split("\n\n")[0].splitlines()
assert sorted(line.split(": ")[1] for line in changes) == sorted(set(expected) - set(clues))

# A new grid that has none of the answers sets every clue aside, and prints each under its old name.
with open("other.txt", "w") as file:
    print("123", file=file)
report = run(1, "revise", "a.puz", "--grid", "other.txt", "-o", "c.puz")
assert re.findall(r"^  (.*): Clue N(\d+);", report, re.MULTILINE) == [
    (f"{label} {answer}", str(at)) for at, (label, _, answer) in enumerate(before)
]

assert "[1?] Down is flagged" in run(1, "check", "b.puz")
run(0, "clue", "b.puz", entries(new_rows)[0][0], "Mended")
assert read_puz("b.puz") == (new_rows, ["Mended"] + expected[1:])

# With the square put back, a recall restores the two clues that were cut. The one that was
# rewritten stays until it's taken.
run(1, "revise", "b.puz", "--set", f"r1c1={rows[0][0]}", "-o", "back.puz")
assert run(0, "recall", "back.puz", "a.puz", "b.puz").count("from a.puz") == 2
assert read_puz("back.puz") == (rows, clues[:2] + ["Mended"] + clues[3:])
run(0, "recall", "back.puz", "a.puz", "--take", before[2][0])
assert read_puz("back.puz") == (rows, clues)

# It can fill in every clue of a bare grid, too.
with open("grid.txt", "w") as file:
    print("Grid:", *rows, sep="\n", file=file)
run(1, "build", "grid.txt", "-o", "grid.puz")
assert run(0, "recall", "grid.puz", "b.puz", "a.puz", "c.puz").count("from a.puz") == len(clues)
assert read_puz("grid.puz") == (rows, clues)

# Every clue gets its length, once.
for added in (len(clues), 0):
    assert run(0, "lengths", "grid.puz").startswith(f"Lengths added: {added}.\n\nFinished")
    assert read_puz("grid.puz") == (rows, [f"{c} ({len(e[2])})" for c, e in zip(clues, before)])

# If they're all wrong, each is listed.
with open("a.txt") as original, open("wrong.txt", "w") as file:
    file.write(re.sub(r"Clue N.*", r"\g<0> (1,2)", original.read()))
run(0, "build", "wrong.txt", "-o", "wrong.puz")
report = run(0, "lengths", "wrong.puz")
assert re.findall(r"^  (.*): Clue N.*\n    the answer's length is (.*)", report, re.MULTILINE) == [
    (f"{label} {answer}", str(len(answer))) for label, _, answer in before
]


def write_rebus_puz(path, keys, rebus):
    """Writes the largest grid with no black squares, and the rebus wherever `keys` has a 1."""
    with open("white.txt", "w") as file:
        print("Grid:", *["A" * SIDE] * SIDE, sep="\n", file=file)
    run(1, "build", "white.txt", "-o", path)
    with open(path, "ab") as file:
        for name, body in ((b"GRBS", keys), (b"RTBL", b" 0:" + rebus + b";")):
            file.write(name + struct.pack("<HH", len(body), checksum(body)) + body + b"\0")


# These files are all about 200 KB. What they spell out has to stay small too, or be refused.
everywhere = b"\1" * SIDE**2
write_rebus_puz("full.puz", everywhere, b"A" * 15)
assert run(1, "check", "full.puz").count("A" * 15 * SIDE) == 2 * SIDE

write_rebus_puz("huge.puz", everywhere, b"A" * 2000)
assert run(2, "check", "huge.puz") == ""

write_rebus_puz("diagonal.puz", bytes(at % (SIDE + 1) == 0 for at in range(SIDE**2)), b"A" * 2000)
drawing = run(0, "print", "diagonal.puz", "--boxes", "--grid")
assert drawing.count("A" * 2000) == SIDE and len(drawing) < 20_000_000

# A megabyte of near misses in one clue. Each takes many minutes if the search is quadratic.
for part in ("1é", "1 ", "1-", "[1", "1, ", "a-", " ", "1,", ",111", "(1", "\u0301", " .1"):
    with open("long.txt", "w", encoding="utf-8") as file:
        print("Grid:", "AT", "Across:", f"1. x{part * 500_000}; 1 Across", sep="\n", file=file)
    assert run(0, "build", "long.txt", "-o", "long.puz", "--replace").startswith("Finished")
    assert run(0, "lengths", "long.puz").startswith("Lengths added: 1.\n\nFinished")

# The same for lists that a direction ends, but which run over many lines or are all thousands.
for part in ("1,\\n", "1-\\n", "1- x", "111,", "000,", "$1,111 or ", "a\u2011", "1A, D x"):
    with open("list.txt", "w", encoding="utf-8") as file:
        print("Grid:", "AT", "Across:", f"1. {part * 250_000}111 down", sep="\n", file=file)
    assert run(0, "build", "list.txt", "-o", "list.puz", "--replace").startswith("Finished")
    report = run(0, "revise", "list.puz", "--set", "r1c1=A", "-o", "d.puz", "--replace")
    assert report.startswith("Kept 1 of 1 clue.\n\nFinished")

# A megabyte of bare numbers, of which only those in the answer's length are left alone.
for part in ("1 ", "1,", "1-"):
    numbers = part * 250_000
    with open("bare.txt", "w") as file:
        print("Grid:", "AT", "Across:", f"1. {numbers}({numbers})", sep="\n", file=file)
    run(0, "build", "bare.txt", "-o", "bare.puz", "--replace")
    assert f"({numbers})\n    the answer's length is 2\n" in run(0, "lengths", "bare.puz")
    report = run(1, "revise", "bare.puz", "--set", "r1c1=I", "-o", "d.puz", "--replace")
    assert f"AT: {numbers.replace('1', '[1?]')}({numbers})\n" in report

    # A recall turns every one of those flags back into its number.
    with open("flags.txt", "w") as file:
        flagged = numbers.replace("1", "[1?]")
        print("Grid:", "AT", "Across:", f"1. {flagged}({numbers})", sep="\n", file=file)
    run(1, "build", "flags.txt", "-o", "flags.puz", "--replace")
    run(0, "recall", "flags.puz", "bare.puz")
    assert read_puz("flags.puz") == (["AT"], [f"{numbers}({numbers})"])

# A stray byte after megabytes of padding. This takes many minutes if reading it is quadratic.
for padding in (b"\0", b"    \0\0\0\0\0"):
    with open("long.puz", "rb") as original, open("padded.puz", "wb") as file:
        file.write(original.read() + padding * (9_000_000 // len(padding)) + b"\x1a")
    assert run(2, "check", "padded.puz") == ""
