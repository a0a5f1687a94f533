#!/usr/bin/env python3
"""Rebuilds random images with the built programs, and checks the results against the originals.

PROGRAM is the server, BIN is the folder with the volunteer's program, and PORT is a free port. To
try another size, pass IMAGE_SIZE PIECE_SIZE BLOCK_SIZE, as slow/largest.sh does. To repair
scratches and gaps in the largest piece, and correct copies of it, pass largest-repairs.
"""
import contextlib
import hashlib
import os
import random
import socket
import subprocess
import sys
import tempfile
import time
from pathlib import Path

MIB = 1 << 20
ADDRESS = f"127.0.0.1:{os.environ['PORT']}"
NAMES = ["ann", "bob", "cy"]
CROWD = [f"caller-{number}" for number in range(100)]


def token(name):
    return f"token-of-sixteen-bytes-{name}"


class Server:
    """The built server, which keeps its files in the folder."""

    def __init__(self, folder, log, flags):
        self.folder, self.log, self.flags = folder, log, flags
        self.process = None

    def start(self):
        tokens = ",".join(f"{name}:{token(name)}" for name in NAMES + CROWD)
        self.process = subprocess.Popen(
            [os.environ["PROGRAM"], "--listen", ADDRESS, "--manifest", "manifest", "--data", "data",
             *self.flags],
            cwd=self.folder, env={**os.environ, "VOLUNTEERS": tokens},
            stdout=subprocess.PIPE, stderr=self.log,
        )
        assert self.process.stdout.readline().startswith(b"listening"), "the server didn't start"

    def stop(self):
        self.process.terminate()
        assert self.process.wait(60) == 0, "the server didn't stop cleanly"

    def kill(self):
        if self.process:
            self.process.kill()
            self.process.wait()


@contextlib.contextmanager
def serving(folder, *flags):
    """Runs the server for a `with` block, and prints how long that took."""
    began = time.monotonic()
    with open("server.log", "w") as log:
        server = Server(folder, log, flags)
        try:
            server.start()
            yield server
        finally:
            server.kill()
    print(f"{time.monotonic() - began:.1f} s", flush=True)


def start_volunteer(folder, name, *flags):
    return subprocess.Popen(
        [f"{os.environ['BIN']}/volunteer", "--server", ADDRESS, "--image", name, *flags],
        cwd=folder, env={**os.environ, "TOKEN": token(name)}, stdout=subprocess.DEVNULL,
    )


def give(folder, names, *flags):
    volunteers = [start_volunteer(folder, name, *flags) for name in names]
    assert [volunteer.wait() for volunteer in volunteers] == [0] * len(names)


def wait_for_holes(folder, is_expected, seconds, complaint):
    holes = folder / "data/out/holes.txt"
    deadline = time.monotonic() + seconds
    while not holes.exists() or not is_expected(holes.read_text()):
        assert time.monotonic() < deadline, complaint
        time.sleep(0.1)


def finish(folder, server, image):
    """Waits for the last searches, stops the server, and checks the image."""
    wait_for_holes(folder, lambda holes: holes == "", 120, "some holes remain")
    server.stop()
    assert (folder / "data/out/image").read_bytes() == image
    for path in (folder / "data").rglob("*"):
        assert path.stat().st_mode & 0o077 == 0, f"other users can reach {path}"


def write_manifest(folder, image, piece_size, block_size):
    lines = [f"size {len(image)}", f"piece-size {piece_size}", f"block-size {block_size}"]
    for start in range(0, len(image), piece_size):
        lines.append(hashlib.sha256(image[start:start + piece_size]).hexdigest())
    (folder / "manifest").write_text("\n".join(lines))


def write_copies(folder, image, block_size):
    """Damages different blocks in each copy, and returns them by name."""
    block_count = -(-len(image) // block_size)
    chosen = random.sample(range(block_count), 60)
    damaged = {name: set(chosen[at::len(NAMES)]) for at, name in enumerate(NAMES)}
    for name in NAMES:
        copy = bytearray(image)
        for block in damaged[name]:
            copy[block * block_size] ^= 1
        (folder / name).write_bytes(copy)
    return damaged


def read_record(folder):
    record = {}
    for line in (folder / "data/out/volunteers.txt").read_text().splitlines():
        name, verdict, count, *ranges = line.replace(",", " ").split()
        ends = [[int(end) for end in part.split("-")] for part in ranges]
        record[name, verdict] = {block for pair in ends for block in range(pair[0], pair[-1] + 1)}
        assert len(record[name, verdict]) == int(count), line
    return record


def rebuild(folder, image_size, piece_size, block_size):
    starts = range(0, image_size, MIB)
    image = b"".join(random.randbytes(min(MIB, image_size - start)) for start in starts)
    write_manifest(folder, image, piece_size, block_size)
    damaged = write_copies(folder, image, block_size)

    with serving(folder) as server:
        # Everyone calls at once, and then again after a kill, since a piece may fail after some
        # of its holders have left.
        give(folder, NAMES)
        server.kill()
        server.start()
        give(folder, NAMES)
        finish(folder, server, image)

    for (name, verdict), blocks in read_record(folder).items():
        spoiled = damaged[name]
        expected = {
            "good": blocks - spoiled, "bad": blocks & spoiled, "unjudged": set(), "gaps": set(),
        }
        assert blocks == expected[verdict], f"{name}'s {verdict} blocks are wrong"


def outvote_junk(folder):
    """Two volunteers send the same wrong file, and then a crowd calls with the right one."""
    image, junk = random.randbytes(32 * MIB), random.randbytes(32 * MIB)
    write_manifest(folder, image, 4 * MIB, 16_384)
    (folder / "true").write_bytes(image)
    for name in CROWD:
        (folder / name).symlink_to("true")

    with serving(folder) as server:
        for name in ["ann", "bob"]:
            (folder / name).write_bytes(junk)
            give(folder, [name])
        give(folder, CROWD)
        finish(folder, server, image)

    record = read_record(folder)
    blamed = {name for name, _ in record if record[name, "bad"]}
    assert blamed == {"ann", "bob"}, blamed


def spoil(image, block_size, blocks, filler):
    """Returns a copy of the image that has filler(size) in place of these blocks."""
    copy = bytearray(image)
    for block in blocks:
        place = slice(block * block_size, (block + 1) * block_size)
        copy[place] = filler(len(copy[place]))
    return copy


def recover(folder, image, piece_size, block_size, faults):
    """Each volunteer calls once, with the blocks and the filler that faults has for its name."""
    write_manifest(folder, image, piece_size, block_size)
    for name, (blocks, filler) in faults.items():
        (folder / name).write_bytes(spoil(image, block_size, blocks, filler))

    with serving(folder) as server:
        for name in faults:
            give(folder, [name])
        finish(folder, server, image)

    return read_record(folder)


def scratches_in(block_count):
    """Cuts a piece into 64 parts, and returns two discs' damaged blocks, in five runs of those."""
    scale = block_count // 64

    def blocks_in(*runs):
        return {block for first, last in runs for block in range(first * scale, (last + 1) * scale)}

    return blocks_in((2, 9), (30, 37), (56, 60)), blocks_in((14, 25), (42, 50))


def two_scratched_discs(folder, bobs_filler, piece_size=MIB, block_size=16_384, junk=None):
    """If there's a filler for junk, cy first offers a whole file of that."""
    block_count = piece_size // block_size
    anns, bobs = scratches_in(block_count)
    faults = {"cy": (range(block_count), junk)} if junk else {}
    faults |= {"ann": (anns, random.randbytes), "bob": (bobs, bobs_filler)}
    record = recover(folder, random.randbytes(piece_size), piece_size, block_size, faults)
    assert (record["ann", "bad"], record["ann", "gaps"]) == (anns, set())
    expected = (set(), bobs) if bobs_filler is bytes else (bobs, set())
    assert (record["bob", "bad"], record["bob", "gaps"]) == expected


def unfinished_downloads(folder, image_size=32 * MIB + 123, piece_size=MIB, block_size=16_384):
    """Four downloads are each about 70% complete, and every block is in one of them."""
    names = NAMES + CROWD[:1]
    gaps = {name: set() for name in names}
    for block in range(-(-image_size // block_size)):
        for name in random.sample(names, 3):
            if random.random() < 0.4:
                gaps[name].add(block)

    faults = {name: (gaps[name], bytes) for name in names}
    record = recover(folder, random.randbytes(image_size), piece_size, block_size, faults)
    assert record["ann", "gaps"] == gaps["ann"]
    for name in names:
        assert not record[name, "bad"] and not record[name, "unjudged"], name
        assert record[name, "gaps"] <= gaps[name] and not record[name, "good"] & gaps[name], name


def cleaned_disc(folder, image_size=8 * MIB, piece_size=MIB // 4, block_size=16_384):
    """Ann sends a copy with a scratch in every piece, and then a perfect one with --again."""
    image = random.randbytes(image_size)
    write_manifest(folder, image, piece_size, block_size)
    blocks = range(-(-image_size // block_size))
    scratches = [block for block in blocks if block % 16 < 10]
    (folder / "ann").write_bytes(spoil(image, block_size, scratches, random.randbytes))

    with serving(folder) as server:
        give(folder, ["ann"])
        (folder / "ann").write_bytes(image)
        give(folder, ["ann"], "--again")
        finish(folder, server, image)

    record = read_record(folder)
    assert record["ann", "good"] == set(blocks) and not record["ann", "bad"]


def two_readings(folder, piece_size=MIB, block_size=16_384):
    """Ann's disc has other scratches when she sends it again."""
    image = random.randbytes(piece_size)
    write_manifest(folder, image, piece_size, block_size)
    first, second = scratches_in(piece_size // block_size)

    with serving(folder) as server:
        for blocks, flags in [(first, []), (second, ["--again"])]:
            (folder / "ann").write_bytes(spoil(image, block_size, blocks, random.randbytes))
            give(folder, ["ann"], *flags)
        finish(folder, server, image)

    assert read_record(folder)["ann", "bad"] == second


def correct_first_block(block):
    """Calls as ann, with hardly a pause after LATER."""
    with socket.create_connection(("127.0.0.1", int(os.environ["PORT"])), timeout=60) as call:
        call.setsockopt(socket.IPPROTO_TCP, socket.TCP_NODELAY, 1)
        replies = call.makefile("rb")

        def ask(message):
            call.sendall(message)
            return replies.readline()

        assert ask(f"HELLO {token('ann')}\n".encode()).startswith(b"RELEASE")
        assert ask(b"AGAIN\n") == ask(b"HAVE 0 0\n") == b"OK\n"
        while (reply := ask(b"NEXT\n")) != b"NONE\n":
            if reply == b"LATER\n":
                time.sleep(0.001)
            else:
                assert reply == b"WANT 0\n" and ask(b"BLOCK 0\n" + block) == b"SAVED 1\n"


def quick_switching(folder, block_size=16_384):
    """Ann sends two wrong versions of a block in turn, and each earns just one set of tries."""
    image = random.randbytes(MIB)
    write_manifest(folder, image, MIB, block_size)
    for name in ["ann", "bob"]:
        (folder / name).write_bytes(spoil(image, block_size, range(40), random.randbytes))

    with serving(folder, "--tries", "4") as server:
        give(folder, ["ann"])
        give(folder, ["bob"], "--bytes", f"0-{40 * block_size - 1}")
        wait_for_holes(
            folder, lambda holes: " failed 5 " in holes, 60, "the search didn't stop at its limit",
        )

        versions = [random.randbytes(block_size) for _ in range(2)]
        for _ in range(200):
            for block in versions:
                correct_first_block(block)
        server.stop()

    holes = (folder / "data/out/holes.txt").read_text()
    assert holes == f"piece 0 bytes 0-{MIB - 1} failed 13 disputed 0-39\n"


def run(title, case, *arguments, **options):
    """Runs a case in a folder of its own. Its time, or its failure, is printed after the title."""
    print(f"{title}: ", end="", flush=True)
    with tempfile.TemporaryDirectory(dir=".") as folder:
        case(Path(folder), *arguments, **options)


def run_damaged_copies(image_size, piece_size, block_size):
    title = f"three damaged copies, with sizes {image_size} {piece_size} {block_size}"
    run(title, rebuild, image_size, piece_size, block_size)


def run_usual_cases():
    run_damaged_copies(200 * MIB + 123, MIB, 16_384)
    run("a crowd against junk", outvote_junk)
    run("two scratched discs", two_scratched_discs, random.randbytes)
    run("a scratched disc and one with gaps", two_scratched_discs, bytes)
    run("two scratched discs after zeros", two_scratched_discs, random.randbytes, junk=bytes)
    run("unfinished downloads", unfinished_downloads)
    run("a cleaned disc", cleaned_disc)
    run("two readings", two_readings)
    run("quick switching", quick_switching)


def run_largest_repairs():
    sizes = {"piece_size": 64 * MIB, "block_size": 65_536}
    noise = random.randbytes
    run("two large scratched discs", two_scratched_discs, noise, **sizes)
    run("two large scratched discs after junk", two_scratched_discs, noise, junk=noise, **sizes)
    run("two large readings", two_readings, **sizes)
    run("a large cleaned disc", cleaned_disc, 64 * MIB + 1_000, **sizes)
    run("large unfinished downloads", unfinished_downloads, 64 * MIB + 1_000, **sizes)


def main():
    random.seed(1)
    if sys.argv[1:] == ["largest-repairs"]:
        run_largest_repairs()
    elif sys.argv[1:]:
        run_damaged_copies(*map(int, sys.argv[1:]))
    else:
        run_usual_cases()


main()
