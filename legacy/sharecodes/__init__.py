"""The studio's original encoder and decoder of character build share codes.

A build is a dict from a skill's id to its rank. Its code is one number, written in base 31 with the
highest digit first, and then a check character.

The number is a series of choices in mixed radix, with the first choice in the lowest place. That
one is the season, out of 64. Then comes a rank for each skill, in the order of that season's tree.
A skill's radix is the number of ranks that the earlier choices leave open, so a skill that's
locked, ruled out by a rival or too dear takes no room at all.

Any edit to a season's tree would change the meaning of its codes, so a change needs a new season.
"""
import json
from pathlib import Path

# This leaves out 0, 1, I, L and O, which are easily confused.
ALPHABET = "23456789ABCDEFGHJKMNPQRSTUVWXYZ"
BASE = len(ALPHABET)
SEASON_SLOTS = 64


class CodeError(ValueError):
    """A code or a build isn't valid."""


def _load_seasons():
    files = (Path(__file__).parent / "seasons").glob("[0-9][0-9].json")
    trees = [json.loads(file.read_text(encoding="utf-8")) for file in files]
    return {tree["season"]: tree for tree in trees}


SEASONS = _load_seasons()


def _tree(season):
    if season not in SEASONS:
        raise CodeError("unknown season")
    return SEASONS[season]


def _radix(skill, build, points_left):
    """Returns how many ranks, counting 0, are open to a skill after the choices in `build`."""
    if any(build.get(other, 0) < rank for other, rank in skill.get("requires", {}).items()):
        return 1
    if any(other in build for other in skill.get("excludes", [])):
        return 1
    return min(skill["max_rank"], points_left // skill["cost"]) + 1


def check_character(body):
    """Returns the character that brings a code's checksum to 0."""
    checksum = 1
    for character in body:
        checksum = (checksum * 3 + ALPHABET.index(character)) % BASE
    return ALPHABET[-checksum * 3 % BASE]


def encode(season, build):
    """Returns the code of a build in a season, or raises CodeError if its tree doesn't allow it."""
    tree = _tree(season)
    if set(build) - {skill["id"] for skill in tree["skills"]}:
        raise CodeError("unknown skill")

    number, place = season, SEASON_SLOTS
    chosen, points_left = {}, tree["budget"]
    for skill in tree["skills"]:
        rank = build.get(skill["id"], 0)
        radix = _radix(skill, chosen, points_left)
        if not 0 <= rank < radix:
            raise CodeError("%s can't have rank %d" % (skill["id"], rank))
        number += rank * place
        place *= radix
        if rank:
            chosen[skill["id"]] = rank
            points_left -= rank * skill["cost"]

    body = ""
    while number:
        number, digit = divmod(number, BASE)
        body = ALPHABET[digit] + body
    return body + check_character(body)


def decode(code):
    """Returns a code's season and build, or raises CodeError."""
    if any(character not in ALPHABET for character in code):
        raise CodeError("bad character")
    if len(code) < 2:
        raise CodeError("too short")
    body = code[:-1]
    if code[-1] != check_character(body):
        raise CodeError("bad check character")
    if body[0] == ALPHABET[0]:
        raise CodeError("leading zero")

    number = 0
    for character in body:
        number = number * BASE + ALPHABET.index(character)

    number, season = divmod(number, SEASON_SLOTS)
    tree = _tree(season)
    build, points_left = {}, tree["budget"]
    for skill in tree["skills"]:
        number, rank = divmod(number, _radix(skill, build, points_left))
        if rank:
            build[skill["id"]] = rank
            points_left -= rank * skill["cost"]
    if number:
        raise CodeError("too many choices")
    return season, build
