# What the scripts share, for looking at the built program's pictures in Chromium. This isn't a
# script itself, so it has no #! line.
import base64
import json
import os
import shutil
import struct
import subprocess
import sys
import zlib
from pathlib import Path

MM_PER_INCH = 25.4
PIXELS_PER_MM = 96 / MM_PER_INCH


def skip_unless_installed():
    if not shutil.which("chromium"):
        Path(os.environ["SKIP_FILE"]).write_text("Chromium isn't installed")
        sys.exit(0)


# Runs the built program, and returns the folder that has its pictures.
def fold(options):
    subprocess.run([os.environ["PROGRAM"], "fold", *options.split(), "-o", "out"],
                   check=True, stdout=subprocess.DEVNULL)
    return Path("out")


# Chromium's command line can't choose the paper, so this drives it by its debugging pipes.
class Chromium:
    def __enter__(self):
        here = Path.cwd()
        self.process = subprocess.Popen(
            ["sh", "-c", 'exec timeout 300 chromium "$@" 3<&0 4>&1 >/dev/null 2>&1', "sh",
             "--headless", "--no-sandbox", "--disable-gpu", "--disable-background-networking",
             "--hide-scrollbars", "--force-color-profile=srgb", "--window-size=760,1000",
             "--remote-debugging-pipe", f"--user-data-dir={here / 'profile'}"],
            env={**os.environ, "HOME": str(here)}, stdin=subprocess.PIPE, stdout=subprocess.PIPE)
        self.unread, self.events, self.tab = bytearray(), [], {}
        target = self.call("Target.createTarget", url="about:blank")
        self.tab = self.call("Target.attachToTarget", flatten=True, **target)
        self.call("Page.enable")
        return self

    def __exit__(self, *_):
        self.process.communicate()  # It quits when its pipe is closed.

    def receive(self):
        piece = self.unread
        while b"\0" not in piece:
            piece = self.process.stdout.read1()
            assert piece, "Chromium has stopped"
            self.unread += piece
        message, _, self.unread = self.unread.partition(b"\0")
        message = json.loads(message)
        self.events.append(message.get("method"))
        return message

    def call(self, method, **params):
        request = {"id": 1, "method": method, "params": params, **self.tab}
        self.process.stdin.write(json.dumps(request).encode() + b"\0")
        self.process.stdin.flush()
        while "id" not in (reply := self.receive()):
            pass
        assert "result" in reply, reply
        return reply["result"]

    def show(self, picture):
        self.events.clear()
        self.call("Page.navigate", url=picture.resolve().as_uri())
        while "Page.loadEventFired" not in self.events:
            self.receive()

    # Returns a PDF. The paper's width and height are in millimeters.
    def print_on(self, paper):
        across, down = (side / MM_PER_INCH for side in paper)
        reply = self.call("Page.printToPDF", scale=1, paperWidth=across, paperHeight=down)
        return base64.b64decode(reply["data"])

    # Returns the window's pixels as read_png does, or those of a `clip` from it.
    def screenshot(self, **options):
        return read_png(base64.b64decode(self.call("Page.captureScreenshot", **options)["data"]))


def predicted(kind, left, up, corner):
    if kind == 4:
        return min((left, up, corner), key=lambda near: abs(left + up - corner - near))
    return (0, left, up, (left + up) // 2)[kind]


# Returns a row of red, green and blue bytes for each line of pixels.
def read_png(data):
    width, height, depth, color_type = struct.unpack(">IIBB", data[16:26])
    assert (depth, color_type) == (8, 2), "the screenshot isn't plain RGB"
    packed, at = b"", 8
    while at < len(data):
        size, name = struct.unpack(">I4s", data[at:at + 8])
        if name == b"IDAT":
            packed += data[at + 8:at + 8 + size]
        at += size + 12

    raw, stride = zlib.decompress(packed), 3 * width + 1
    rows, above = [], bytes(stride + 2)
    for y in range(height):
        kind, row = raw[y * stride], bytearray(3) + raw[y * stride + 1:(y + 1) * stride]
        for i in range(3, len(row)):
            row[i] = (row[i] + predicted(kind, row[i - 3], above[i], above[i - 3])) % 256
        rows.append(row[3:])
        above = row
    return rows
