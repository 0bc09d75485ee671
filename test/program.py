# Runs the built program, $PROGRAM, for the Python scripts here. Each run is timed in processor
# time, so a busy machine matters little.
import collections
import json
import math
import os
import resource
import subprocess

# Starting up and noise can take this long, however small the scene is.
SLACK = 0.2

Run = collections.namedtuple("Run", "seconds exit_code stdout stderr")


class Box(collections.namedtuple("Box", "x y z width depth height is_marked", defaults=[False])):
    """One object of a scene. It's named by its position in the list, from 0."""

    def numbers(self):
        return self[:6]

    def scaled(self, factor):
        return Box(*(factor * number for number in self.numbers()), self.is_marked)

    def turned(self, axes):
        """`axes` says which of the old axes, from 0 to 2, becomes each of x, y and z."""
        return Box(*(self[axis] for axis in axes), *(self[3 + axis] for axis in axes), self.is_marked)


def boxes_in(order):
    """The boxes of the pieces in a JSON answer's order."""
    return [Box(**piece["box"]) for piece in order]


def write_scene(boxes):
    return "".join(f"{name} {' '.join(map(str, box.numbers()))}{' whole' * box.is_marked}\n"
                   for name, box in enumerate(boxes))


def children_seconds():
    usage = resource.getrusage(resource.RUSAGE_CHILDREN)
    return usage.ru_utime + usage.ru_stime


def run(scene, *options, within=60):
    """`scene` is a list of boxes, or a scene's text. Fails if the run takes more seconds than `within`."""
    text = scene if isinstance(scene, str) else write_scene(scene)
    stop = math.ceil(within + SLACK) + 1
    start = children_seconds()
    ended = subprocess.run([os.environ["PROGRAM"], *options], input=text, text=True, capture_output=True,
                           preexec_fn=lambda: resource.setrlimit(resource.RLIMIT_CPU, (stop, stop)))
    seconds = children_seconds() - start
    assert seconds <= within + SLACK, f"{len(text.splitlines())} lines with {options} took over {within:.1f} s"
    return Run(seconds, ended.returncode, ended.stdout, ended.stderr)


def answer(scene, *options, within=60):
    """The same, for a scene that mustn't be refused."""
    ended = run(scene, *options, within=within)
    assert ended.exit_code == 0, ended.stderr
    return ended


def json_answer(scene, *options):
    return json.loads(answer(scene, *options, "--format", "json").stdout)


def refusal(scene, *options, within=60):
    """Returns the message for a scene that has to be refused, with no answer."""
    ended = run(scene, *options, within=within)
    assert (ended.exit_code, ended.stdout) == (1, ""), ended.stderr
    return ended.stderr
