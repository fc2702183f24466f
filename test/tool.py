"""Runs the built program, $PROGRAM, for the scripts in this folder."""
import os
import subprocess
import time

TIME_LIMIT = 60


def run(*arguments, **options):
    return subprocess.run([os.environ["PROGRAM"], *arguments], check=True, **options)


def pack(recording, atoms, bonds, frames):
    """Each frame is a step, a box and the atoms' places, which are wrapped into that box."""
    with open("recording.txt", "w") as file:
        file.write("restart 0\n")
        file.writelines(f"atom {atom}\n" for atom in atoms)
        file.writelines(f"bond {first} {second}\n" for first, second in bonds)
        for step, box, places in frames:
            file.write("frame %d box %d %d %d\n" % (step, *box))
            file.writelines(f"{x % box[0]} {y % box[1]} {z % box[2]}\n" for x, y, z in places)
    run("pack", "recording.txt", "-o", recording)


def clean(*arguments):
    """Fails if it runs past the time limit. Prints how long it took, and returns the warnings."""
    started = time.monotonic()
    result = run("clean", *arguments, timeout=TIME_LIMIT, stderr=subprocess.PIPE, text=True)
    print(f"clean {' '.join(arguments)} took {time.monotonic() - started:.2f} s")
    return result.stderr


def last_places(recording, atom_count):
    """Returns the atoms' places in the recording's last frame."""
    lines = run("dump", recording, stdout=subprocess.PIPE).stdout.splitlines()
    return [tuple(map(int, line.split())) for line in lines[-atom_count:]]
