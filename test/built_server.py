"""How the scripts in this folder start the built server, and call it as the page would."""
import fcntl
import json
import os
import re
import subprocess
import time
import urllib.error
import urllib.request
import uuid
from contextlib import contextmanager
from pathlib import Path

URL = os.environ["URL"]
ADMIN = {"email": "admin@example.com", "password": "a-long-test-password"}
TEST_FOLDER = Path(__file__).resolve().parent

# These scripts can run beside each other, but not beside play.sh, which says why.
fcntl.flock(os.open(TEST_FOLDER, os.O_RDONLY), fcntl.LOCK_SH)


def new_browser():
    return urllib.request.build_opener(
        urllib.request.ProxyHandler({}), urllib.request.HTTPCookieProcessor()
    )


admin = new_browser()


def attempt(name, /, by=admin, **arguments):
    headers = {"Content-Type": "application/json", "Idempotency-Key": str(uuid.uuid4()), "Origin": URL}
    request = urllib.request.Request(f"{URL}/_calls/{name}", json.dumps(arguments).encode(), headers)
    try:
        with by.open(request, timeout=60) as reply:
            return reply.status, json.loads(reply.read() or "null")
    except urllib.error.HTTPError as refusal:
        return refusal.code, refusal.read().decode()


def call(name, /, **arguments):
    status, result = attempt(name, **arguments)
    assert status == 200, (name, status, result)
    return result


def wait_until_serving():
    for _ in range(300):
        try:
            return admin.open(f"{URL}/healthz", timeout=5).close()
        except OSError:
            time.sleep(0.1)
    raise TimeoutError("the server didn't start")


@contextmanager
def server(data, log=subprocess.DEVNULL, **settings):
    """Runs it on this folder with the admin signed in, and then kills it."""
    settings |= {
        "DATA": data,
        "ADMIN_EMAIL": ADMIN["email"],
        "ADMIN_PASSWORD": ADMIN["password"],
    }
    process = subprocess.Popen([os.environ["PROGRAM"]], env=os.environ | settings, stderr=log)
    try:
        wait_until_serving()
        call("account/sign_in", **ADMIN)
        yield
    finally:
        process.kill()
        process.wait()


def exported(kind):
    return {
        f"{source.stem}/{name}"
        for source in (TEST_FOLDER.parent / "src").glob("*.stet")
        for name in re.findall(rf"^export {kind} (\w+)", source.read_text("utf-8"), re.MULTILINE)
    }
