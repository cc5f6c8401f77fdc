#!/usr/bin/env python3
"""Tests the old Python module by itself."""
import random
import sys
import unittest
from pathlib import Path

sys.dont_write_bytecode = True
sys.path.insert(0, str(Path(__file__).resolve().parent.parent / "legacy"))
from sharecodes import ALPHABET, SEASONS, CodeError, check_character, decode, encode


def random_build(rng, season):
    """Buys ranks at random as a player would, and skips those that the tree refuses."""
    build = {}
    for _ in range(rng.randrange(150)):
        skill = rng.choice(SEASONS[season]["skills"])["id"]
        larger = {**build, skill: build.get(skill, 0) + 1}
        try:
            encode(season, larger)
        except CodeError:
            continue
        build = larger
    return build


class OldModule(unittest.TestCase):
    def test_a_code_worked_out_by_hand(self):
        # 1 + 64 * 2 = 129 = 4 * 31 + 5. The checksum is (1 * 3 + 4) * 3 + 5 = 26, and 26 * 3 + 15 = 3 * 31.
        self.assertEqual(encode(1, {"vigor": 2}), ALPHABET[4] + ALPHABET[5] + ALPHABET[15])

    def test_builds_read_back(self):
        rng = random.Random(1)
        for season in sorted(SEASONS):
            for _ in range(100):
                build = random_build(rng, season)
                self.assertEqual(decode(encode(season, build)), (season, build))

    def test_builds_that_break_a_rule_are_refused(self):
        all_fives = dict.fromkeys(
            ["vigor", "focus", "agility", "luck", "swordplay", "cleave", "spark", "frostbite", "archery",
             "tracking", "foraging", "herbalism"], 5)
        encode(1, all_fives)  # This spends the whole budget.
        for build in [
            {"vigor": 6},
            {"vigor": -1},
            {"juggling": 1},
            {"swordplay": 2, "cleave": 1},
            {"vigor": 3, "shield_wall": 1, "berserk": 1},
            {**all_fives, "haggling": 1},
        ]:
            with self.subTest(build), self.assertRaises(CodeError):
                encode(1, build)

    def test_bad_codes_are_refused(self):
        for code, message in [
            ("67h", "bad character"),
            ("6", "too short"),
            ("67J", "bad check character"),
            ("267" + check_character("267"), "leading zero"),
            ("Z" + check_character("Z"), "unknown season"),
            # 31 ** 30 is 1 more than a multiple of 64, so this names season 1.
            ("3" + "2" * 30 + check_character("3" + "2" * 30), "too many choices"),
        ]:
            with self.subTest(code), self.assertRaisesRegex(CodeError, "^%s$" % message):
                decode(code)


unittest.main()
