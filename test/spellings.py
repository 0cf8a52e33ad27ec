#!/usr/bin/env python3
"""Checks that the built program, $PROGRAM, ignores the same differences in spelling as the old
module, and invisible characters and kinds of apostrophe and hyphen too, for every character that
Python knows."""

import re
import sys
import unicodedata
from collections import defaultdict
from pathlib import Path

sys.dont_write_bytecode = True
sys.path.insert(0, str(Path(__file__).resolve().parent.parent / "legacy"))

from booking import _key
from program import run

# Unicode's control characters and its default ignorable ones, other than spaces.
INVISIBLE = re.compile(
    r"(?!\s)[\x00-\x1f\x7f-\x9f\xad\u034f\u061c\u115f\u1160\u17b4\u17b5\u180b-\u180f\u200b-\u200f"
    r"\u202a-\u202e\u2060-\u206f\u3164\ufe00-\ufe0f\ufeff\uffa0\U0001bca0-\U0001bca3"
    r"\U0001d173-\U0001d17a\U000e0000-\U000e0fff]"
)
PLAIN = str.maketrans("\u2018\u2019\u02bc\u2010\u2011\u2013", "'''---")

spellings = defaultdict(list)
for char in map(chr, range(sys.maxunicode + 1)):
    if unicodedata.category(char) not in ("Cn", "Co", "Cs"):
        spellings[_key(INVISIBLE.sub("", f"a{char}b")).translate(PLAIN)].append(f"a{char}b")
products = list(spellings.values())

# Each product is listed in one spelling, and asked for in all of them. Products are shared out
# among the specialists, so that mixing two up would nearly always make a request unclear.
SPECIALISTS = 31
day = {
    "hours": ["09:00-12:00"],
    "slot_minutes": 5,
    "specialists": [
        {"name": f"S{at}", "products": [product[0] for product in products[at::SPECIALISTS]]}
        for at in range(SPECIALISTS)
    ],
    "buyers": [{"name": "Bo", "wants": [spelling for product in products for spelling in product]}],
}
ran = run(day)
assert ran.returncode == 0, ran.stderr
assert ran.stdout.endswith(f"The busiest person has {SPECIALISTS} meetings.\n")
