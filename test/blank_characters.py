#!/usr/bin/env python3
"""Has Chromium draw each character, and checks that the built server takes none that left no ink for
something that shows. Unicode has no property for that, so this is what tests src/legible.stet."""
import json
import os
import re
import shutil
import subprocess
import sys
import tempfile
from concurrent.futures import ThreadPoolExecutor
from pathlib import Path

from built_server import attempt, call, server
from helpers import titled

# Planes 2 and 3 are all ideographs, 15 and 16 are for private use, and the others are empty.
CODES = [*range(0xD800), *range(0xE000, 0x20000), *range(0xE0000, 0xE1000)]
WORKERS = 4

PAGE = """<!doctype html><body><script>
const pen = new OffscreenCanvas(48, 48).getContext("2d", { willReadFrequently: true })
pen.font = "16px system-ui"
const blank = []
for (const code of %s) {
  pen.clearRect(0, 0, 48, 48)
  pen.fillText(String.fromCodePoint(code), 16, 32)
  if (!new Uint32Array(pen.getImageData(0, 0, 48, 48).data.buffer).some(Boolean)) blank.push(code)
}
document.body.textContent = JSON.stringify(blank)
</script>"""


def blank_characters(chromium, codes):
    with tempfile.TemporaryDirectory(ignore_cleanup_errors=True) as folder:
        page = Path(folder, "page.html")
        page.write_text(PAGE % json.dumps(codes))

        # It opens only the page above, so it can do without its sandbox, which a container may lack.
        flags = ["--headless", "--no-sandbox", f"--user-data-dir={folder}/profile", "--dump-dom"]
        drawn = subprocess.check_output(
            [chromium, *flags, page.as_uri()], stderr=subprocess.DEVNULL, text=True, timeout=300
        )
    return [chr(code) for code in json.loads(re.search(r"<body>(.*)</body>", drawn)[1])]


def report(title):
    return attempt("reports/add", report=titled(title))


def give_reason(reason):
    number = call("reports/add", report=titled("Crash"))
    return attempt("triage/archive", seen={"number": number, "revision": 1}, reason=reason)


def pose_as_admin(character):
    return attempt("people/invite", name=f"Admin{character}", email="di@example.com", role="member")


def check_refused(request, characters):
    """The dot shows that it's the character that's refused, and not the rest of the request."""
    assert request(".")[0] == 200
    with ThreadPoolExecutor(WORKERS) as threads:
        replies = zip(characters, threads.map(request, characters))
    accepted = [f"U+{ord(c):04X}" for c, (status, _) in replies if status != 400]
    assert not accepted, (request.__name__, accepted)


chromium = shutil.which("chromium")
if not chromium:
    Path(os.environ["SKIP_FILE"]).write_text("Chromium isn't installed.")
    sys.exit()

with ThreadPoolExecutor(WORKERS) as painters:
    shares = painters.map(lambda at: blank_characters(chromium, CODES[at::WORKERS]), range(WORKERS))
blank = sorted(c for share in shares for c in share)
assert "\u200b" in blank and "." not in blank
with tempfile.TemporaryDirectory() as data, server(data, SMTP="log"):
    check_refused(report, blank)
    check_refused(give_reason, blank)
    check_refused(pose_as_admin, blank)
