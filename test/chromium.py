"""Shows the program's files in headless Chromium without a GPU, through its DevTools pipe."""
import contextlib
import json
import os
import pathlib
import shutil
import signal
import subprocess
import sys
import tempfile

import program

WIDTH, HEIGHT = 1600, 900

# Screenshots are compared in squares this many pixels wide.
CELL = 10

CHANGED_CELLS = """async (shots, tolerance, cell, density) => {
    const [a, b] = await Promise.all(shots.map(async shot => {
        const image = await createImageBitmap(await (await fetch("data:image/png;base64," + shot)).blob());
        const canvas = new OffscreenCanvas(image.width, image.height).getContext("2d");
        canvas.drawImage(image, 0, 0);
        return canvas.getImageData(0, 0, image.width, image.height);
    }));
    const cells = new Set();
    const reach = [-2, -1, 0, 1, 2];  // An edge is shaded over as many as two pixels.
    a.data.forEach((channel, at) => {
        if (channel == b.data[at]) return;
        const near = reach.flatMap(y => reach.map(x => b.data[at + 4 * (y * b.width + x)]));
        if (Math.min(...near) - tolerance <= channel && channel <= Math.max(...near) + tolerance) return;
        const pixel = [(at >> 2) % a.width, (at >> 2) / a.width];
        cells.add(JSON.stringify(pixel.map(along => Math.floor(along / density / cell))));
    });
    return [...cells].map(text => JSON.parse(text));
}"""


class Browser:
    def __init__(self, process, folder, density):
        self.process, self.file, self.density = process, pathlib.Path(folder, "count.svg"), density
        self.session, self.sent, self.unread, self.events = {}, 0, bytearray(), set()
        target = self.call("Target.createTarget", url="about:blank")
        self.session = self.call("Target.attachToTarget", **target, flatten=True)
        self.call("Page.enable")
        self.call("Emulation.setDeviceMetricsOverride", width=WIDTH, height=HEIGHT, deviceScaleFactor=0, mobile=False)

    def receive(self):
        while (end := self.unread.find(0)) < 0:
            chunk = self.process.stdout.read1(1 << 20)
            assert chunk, "Chromium has stopped"
            self.unread += chunk
        message = json.loads(self.unread[:end])
        del self.unread[:end + 1]
        self.events.add(message.get("method"))
        return message

    def call(self, method, **params):
        self.sent += 1
        request = {"id": self.sent, "method": method, "params": params} | self.session
        self.process.stdin.write(json.dumps(request).encode() + b"\0")
        self.process.stdin.flush()
        while (message := self.receive()).get("id") != self.sent:
            pass
        assert "result" in message, message
        return message["result"]

    def run(self, function, *arguments):
        expression = f"({function})(...{json.dumps(arguments)})"
        reply = self.call("Runtime.evaluate", expression=expression, awaitPromise=True, returnByValue=True)
        assert "exceptionDetails" not in reply, reply
        return reply["result"].get("value")

    def visit(self, url):
        self.events.clear()
        self.call("Page.navigate", url=url)
        while "Page.loadEventFired" not in self.events:
            self.receive()

    def open(self, arguments):
        """Starts to play a count, and returns its file's root."""
        svg, root, _ = program.run(*arguments.split())
        self.file.write_bytes(svg)
        self.visit(self.file.as_uri())
        return root

    def screenshot(self, seconds):
        self.run("at => { document.rootElement.pauseAnimations(); document.rootElement.setCurrentTime(at); }", seconds)
        return self.call("Page.captureScreenshot")["data"]

    def changed_cells(self, shots, tolerance):
        """Returns the cells in which two screenshots differ by over `tolerance`, where no edge explains it."""
        self.visit("about:blank")
        return set(map(tuple, self.run(CHANGED_CELLS, shots, tolerance, CELL, self.density)))


@contextlib.contextmanager
def browser(density=1):
    if not shutil.which("chromium"):
        pathlib.Path(os.environ["SKIP_FILE"]).write_text("this needs Chromium")
        sys.exit(0)

    with tempfile.TemporaryDirectory(ignore_cleanup_errors=True) as folder:
        # Chromium takes commands on descriptor 3, and answers on 4. Its sandbox doesn't run as root.
        command = ["sh", "-c", 'exec chromium "$@" 3<&0 4>&1 </dev/null >/dev/null 2>&1', "sh"]
        command += ["--headless", "--disable-gpu", "--remote-debugging-pipe", f"--user-data-dir={folder}"]
        command += [f"--force-device-scale-factor={density}"] + ["--no-sandbox"] * (os.getuid() == 0)
        with subprocess.Popen(command, stdin=subprocess.PIPE, stdout=subprocess.PIPE, start_new_session=True) as process:
            try:
                yield Browser(process, folder, density)
            finally:
                os.killpg(process.pid, signal.SIGKILL)
