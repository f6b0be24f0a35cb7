"""The sizes and steps that the scripts in this folder share."""
from built_server import admin, call

# The full size that README.md promises. That many of the longest reports take 110 MB, and Stet asks
# that rows stay under half of the memory.
BUG_COUNT = 5_500
MEMORY = "256M"


def titled(title, details=""):
    return {"title": title, "details": details, "impact": "slowing"}


def longest(title, opening=""):
    """Fills the details with characters of four bytes, after any opening words."""
    return titled(title, opening.ljust(5_000, "🐛"))


def turn_down(number, by=admin):
    """The bug has to be as it was reported."""
    call("triage/archive", by=by, seen={"number": number, "revision": 1}, reason="Rare")
