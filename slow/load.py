#!/usr/bin/env python3
"""Times a build on a test lab's load, and prints each phase's time.

    slow/load.py PROGRAM FOLDER [--check] [--pipe]

FOLDER is scratch space, and needs 10 GB. The input files stay there for the next run. Output goes
to /dev/null, or with --pipe through a pipe. --check prints a digest of all that each phase printed,
so two builds can be compared.
"""
import hashlib
import os
import random
import shutil
import sys
import time

SIZE, CLUSTER, SECTOR, LAYERS = 2 << 30, 4096, 512, 400
program, folder = map(os.path.abspath, sys.argv[1:3])
is_checked = "--check" in sys.argv
is_piped = is_checked or "--pipe" in sys.argv
rng = random.Random(5)
digest = hashlib.sha256()
buffer = memoryview(bytearray(1 << 20))


def make_inputs():
    """The base's image, a near copy with 1,000 clusters changed, and a patch of each size."""
    source = random.Random(1)
    noise = source.randbytes(8 << 20)
    with open("image", "wb") as image:
        while image.tell() < SIZE:
            image.write(memoryview(noise)[source.randrange(7 << 20):][:source.randint(1, 12) * CLUSTER])
            image.write(bytes(source.randint(1, 4) * CLUSTER))
        image.truncate(SIZE)
    shutil.copy("image", "near")
    with open("near", "r+b") as near:
        for _ in range(1000):
            near.seek(source.randrange(SIZE // CLUSTER) * CLUSTER)
            near.write(source.choice([bytes(CLUSTER), source.randbytes(CLUSTER)]))
    for sectors in range(1, 129):
        with open(f"patch{sectors}", "wb") as patch:
            patch.write(source.randbytes(sectors * SECTOR))


def vdisk(*words):
    if is_piped:
        source, sink = os.pipe()
    else:
        sink = os.open(os.devnull, os.O_WRONLY)
    command = [program, "lab", *map(str, words)]
    child = os.posix_spawn(program, command, {}, file_actions=[(os.POSIX_SPAWN_DUP2, sink, 1)])
    os.close(sink)
    if is_piped:
        while count := os.readv(source, [buffer]):
            if is_checked:
                digest.update(buffer[:count])
        os.close(source)
    if os.waitpid(child, 0)[1] != 0:
        sys.exit(f"{command} failed")


def add_layer(name, parent):
    vdisk("create", name, "--on", parent)
    for _ in range(10):
        sectors = rng.randint(1, 128)
        vdisk("write", name, f"patch{sectors}", "--at", f"{rng.randrange(SIZE // SECTOR - sectors)}s")


def base():
    vdisk("init", "--size", SIZE, "--cluster", CLUSTER)
    vdisk("create", "l0")
    vdisk("write", "l0", "image")


def chain():
    for depth in range(1, LAYERS + 1):
        add_layer(f"l{depth}", f"l{depth - 1}")
        if depth % 50 == 25:
            for step in range(3):
                add_layer(f"s{depth}-{step}", f"s{depth}-{step - 1}" if step else f"l{depth}")


def small_reads():
    for _ in range(1000):
        length = rng.randint(1, 16) * CLUSTER
        vdisk("read", top, "--at", f"{rng.randrange((SIZE - length) // SECTOR)}s", "--length", length)


def whole_reads():
    for _ in range(10):
        vdisk("read", top)


def maps():
    for _ in range(10):
        vdisk("map", top)


def near_copy():
    vdisk("create", "near")
    vdisk("write", "near", "near")


def rebase():
    vdisk("rebase", "l1", "--onto", "near")


def merge():
    vdisk("merge", top, "--through", "l1")


def detach():
    vdisk("detach", top)


def last_look():
    vdisk("list")
    for name in [top, "l1", "s375-2"]:
        vdisk("map", name)
        vdisk("read", name)


top = f"l{LAYERS}"
os.makedirs(folder, exist_ok=True)
os.chdir(folder)
if not os.path.exists("patch128"):
    make_inputs()
shutil.rmtree("lab", ignore_errors=True)
os.sync()

total = 0
phases = [base, chain, small_reads, whole_reads, maps, near_copy, rebase, merge, detach]
for phase in phases + [last_look] * is_checked:
    start = time.monotonic()
    phase()
    elapsed = time.monotonic() - start
    total += elapsed
    print(f"{phase.__name__:12} {elapsed:8.3f} s  {digest.hexdigest()[:16] * is_checked}", flush=True)
print(f"{'total':12} {total:8.3f} s")
