#!/usr/bin/env python3
"""Plays short lessons with thousands of dots in Chromium, in real time. Run it on a quiet machine."""
import pathlib
import sys

sys.path.insert(0, str(pathlib.Path(__file__).parent.parent / "test"))
from chromium import browser
from film import SCENES

PACE = 4
PATIENCE = 2

# Gives each frame's seconds since the file was asked for, and its seconds into the count.
FRAMES = """async end => {
    const frames = [];
    while (frames.length < 2 || frames.at(-1)[1] < end) {
        await new Promise(requestAnimationFrame);
        frames.push([performance.now() / 1000, document.rootElement.getCurrentTime()]);
    }
    return frames;
}"""


def check_plays(arguments):
    with browser() as chromium:
        pictures = len(chromium.open(arguments).findall(SCENES))
        frames = chromium.run(FRAMES, PACE * (pictures - 0.5))

    opened = frames[1][0]  # The first frame has been drawn once the second begins.
    freeze = max(after[0] - before[0] for before, after in zip(frames, frames[1:]))
    skipped = [at for at in range(pictures) if not any(at <= time / PACE <= at + 0.5 for _, time in frames)]
    print(f"{arguments}: opened in {opened:.2f} s, froze for {freeze:.2f} s, skipped {skipped}", flush=True)
    assert opened < PATIENCE and freeze < PATIENCE and not skipped


check_plays("--numbers 10000,1000,100,10,1")
check_plays("--numbers 10000,1000,100,10,1 --interludes")
check_plays("--numbers 1,10,100,1000,10000")
check_plays("--numbers " + ",".join(str(2 ** power) for power in range(13)))
check_plays("1000 10000 --by 1000")
