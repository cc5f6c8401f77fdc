"""The Python side of old_module.stet."""
import sharecodes
from stet import OldBuild


def decode(code):
    season, ranks = sharecodes.decode(code)
    return OldBuild(season=season, ranks=ranks)


def encode(build):
    return sharecodes.encode(build.season, build.ranks)
