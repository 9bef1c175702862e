#!/usr/bin/env python3
"""Checks that once a divisor is prepared, no call divides for each value.

It reads all the x86-64 code that the calls in tests/divisions/calls.stet can reach, which includes
the copies for other processors and the paths that no test takes.
"""

import math
import os
import platform
import re
import shutil
import subprocess
import sys
from dataclasses import dataclass, field

# Five unsigned types have five calls that return a list, and five signed types have four.
# Each type's `snap_each` has a second loop, which looks for an overflow.
PARALLEL_LOOPS = 5 * 5 + 5 * 4 + 10

# The runtime's own work, which is never given a value to divide.
NOT_FOLLOWED = re.compile(
    r"runtime\.(panic|out_of_memory|allocate|allocate_zeros|resize|free|run_passes)\b"
)

# A narrow integer's division can be vectorized as a float's, so those count too.
DIVISION = re.compile(r"\b(i?div[bwlq]?|v?div[ps][hsd]|fi?div\w*)\s")


@dataclass(eq=False)
class Function:
    name: str
    divisions: list = field(default_factory=list)  # The source line of each.
    targets: set = field(default_factory=set)  # The addresses that it calls, jumps to or passes on.
    calls_a_pointer: bool = False
    data_start: float = math.inf  # The first of its own addresses that it reads.
    last_jumped_to: int = 0  # The last of its own addresses that it jumps to.


def read_functions(library):
    """Returns the library's functions by their addresses."""
    listing = subprocess.check_output(["objdump", "-dl", "--no-show-raw-insn", library], text=True)
    functions = {}
    for line in listing.splitlines():
        if start := re.fullmatch(r"([0-9a-f]+) <(.*)>:", line):
            function = functions[int(start[1], 16)] = Function(start[2])
            source = "an unknown line"
        elif place := re.match(r"\S+:\d+", line):
            source = place[0]
        elif code := re.match(r" *([0-9a-f]+):\t(.*)", line):
            address, instruction = int(code[1], 16), code[2]

            # Constants and jump tables follow a function's code, and are listed as instructions.
            if address >= function.data_start:
                continue
            if f"<{function.name}+" in instruction:
                own = int(re.search(r"([0-9a-f]+) <", instruction)[1], 16)
                if "(%rip)" in instruction:
                    function.data_start = min(function.data_start, own)
                else:
                    function.last_jumped_to = max(function.last_jumped_to, own)

            if DIVISION.search(instruction):
                function.divisions.append(source)
            if target := re.search(r"([0-9a-f]+) <", instruction):
                function.targets.add(int(target[1], 16))
            if re.search(r"\bcallq? +\*", instruction):
                function.calls_a_pointer = True
    return functions


def reached_from(functions, export):
    """Returns an export's function, and all those that it can lead to."""
    reached = [each for each in functions.values() if each.name.endswith(f"_x_Columns_{export}")]
    if not reached:
        sys.exit(f"the code of {export} wasn't found")
    for function in reached:
        if function.calls_a_pointer:
            sys.exit(f"{function.name} calls through a pointer, which can't be followed")
        if function.last_jumped_to >= function.data_start:
            sys.exit(f"{function.name} has code after its data, which wasn't read")
        for target in map(functions.get, function.targets):
            if target and target not in reached and not NOT_FOLLOWED.match(target.name):
                reached.append(target)
    return reached


def divisions_in(functions):
    return [f"{source}, in {each.name}" for each in functions for source in each.divisions]


def refuse(problem, divisions):
    if divisions:
        sys.exit("\n  ".join([f"{problem}:", *sorted(set(divisions))]))


def check(functions):
    if not divisions_in(reached_from(functions, "prepare")):
        sys.exit("even the division that prepares a divisor wasn't found")

    refuse("a call for one value divides", divisions_in(reached_from(functions, "answer_singly")))
    refuse("an _into call divides", divisions_in(reached_from(functions, "fill_buffers")))
    refuse("an _in_place call divides", divisions_in(reached_from(functions, "work_in_place")))

    for_lists = reached_from(functions, "make_lists")
    if sum(each.name.startswith("helper.run_pass") for each in for_lists) != PARALLEL_LOOPS:
        sys.exit("the code that fills a long list's pieces wasn't found for every call")

    # Each loop divides once to count the pieces, by one of two instructions.
    divisions = divisions_in(for_lists)
    others = [each for each in divisions if "/parallel_loops.stet:" not in each]
    refuse("a call that returns a list divides", others)
    if len(divisions) > 2 * PARALLEL_LOOPS:
        refuse("the calls that return a list divide more than counting pieces takes", divisions)


def main():
    if platform.machine() != "x86_64" or sys.platform != "linux" or not shutil.which("objdump"):
        with open(os.environ.get("SKIP_FILE", "/dev/stderr"), "w") as reason:
            print("it needs x86-64 Linux and objdump", file=reason)
        return

    build = "stet build --lib c --shared tests/divisions/calls.stet -o tmp/divisions"
    subprocess.run(build.split(), check=True)
    check(read_functions("tmp/divisions/libcalls.so"))
    print("nothing divides for each value")


main()
