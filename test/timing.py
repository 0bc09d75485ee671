# Times the built program, $PROGRAM. It counts processor time, so a busy machine matters little.
import collections
import math
import os
import resource
import subprocess

Run = collections.namedtuple("Run", "seconds exit_code stdout stderr")

# Starting up and noise can take this long, however small the scene is.
SLACK = 0.2


def children_seconds():
    usage = resource.getrusage(resource.RUSAGE_CHILDREN)
    return usage.ru_utime + usage.ru_stime


def run(boxes, *options, within=60):
    """Fails if the run takes more seconds than `within`. A box may end with "whole"."""
    scene = "".join(f"{name} {' '.join(map(str, box))}\n" for name, box in enumerate(boxes))
    stop = math.ceil(within + SLACK) + 1
    start = children_seconds()
    ended = subprocess.run([os.environ["PROGRAM"], *options], input=scene, text=True, capture_output=True,
                           preexec_fn=lambda: resource.setrlimit(resource.RLIMIT_CPU, (stop, stop)))
    seconds = children_seconds() - start
    assert seconds <= within + SLACK, f"{len(boxes)} objects with {options} took over {within:.1f} s"
    return Run(seconds, ended.returncode, ended.stdout, ended.stderr)


def answer(boxes, *options, within=60):
    """The same, for a scene that mustn't be refused."""
    ended = run(boxes, *options, within=within)
    assert ended.exit_code == 0, ended.stderr
    return ended
