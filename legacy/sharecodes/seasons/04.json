{
  "season": 4,
  "name": "The Long Night",
  "budget": 70,
  "skills": [
    {"id": "vigor", "name": "Vigor", "max_rank": 5, "cost": 1},
    {"id": "focus", "name": "Focus", "max_rank": 5, "cost": 1},
    {"id": "agility", "name": "Agility", "max_rank": 5, "cost": 1},
    {"id": "luck", "name": "Luck", "max_rank": 3, "cost": 1},
    {"id": "foraging", "name": "Foraging", "max_rank": 5, "cost": 1},
    {"id": "herbalism", "name": "Herbalism", "max_rank": 5, "cost": 1, "requires": {"foraging": 1}},
    {"id": "swordplay", "name": "Swordplay", "max_rank": 5, "cost": 1},
    {"id": "riposte", "name": "Riposte", "max_rank": 3, "cost": 2, "requires": {"swordplay": 4}},
    {"id": "cleave", "name": "Cleave", "max_rank": 3, "cost": 1, "requires": {"swordplay": 3}},
    {"id": "whirlwind", "name": "Whirlwind", "max_rank": 1, "cost": 3, "requires": {"cleave": 3, "agility": 2}},
    {"id": "shield_wall", "name": "Shield Wall", "max_rank": 3, "cost": 1, "requires": {"vigor": 2}},
    {"id": "berserk", "name": "Berserk", "max_rank": 3, "cost": 2, "requires": {"vigor": 3}, "excludes": ["shield_wall"]},
    {"id": "last_stand", "name": "Last Stand", "max_rank": 1, "cost": 3, "requires": {"shield_wall": 3}},
    {"id": "spark", "name": "Kindle", "max_rank": 5, "cost": 1, "requires": {"focus": 1}},
    {"id": "fireball", "name": "Fireball", "max_rank": 5, "cost": 3, "requires": {"spark": 2}},
    {"id": "wildfire", "name": "Wildfire", "max_rank": 3, "cost": 2, "requires": {"fireball": 3}},
    {"id": "phoenix", "name": "Phoenix", "max_rank": 1, "cost": 5, "requires": {"wildfire": 2, "vigor": 2}},
    {"id": "frostbite", "name": "Frostbite", "max_rank": 5, "cost": 1, "requires": {"focus": 2}},
    {"id": "ice_armor", "name": "Ice Armor", "max_rank": 3, "cost": 1, "requires": {"frostbite": 2}, "excludes": ["fireball"]},
    {"id": "blizzard", "name": "Blizzard", "max_rank": 1, "cost": 5, "requires": {"frostbite": 5}, "excludes": ["wildfire"]},
    {"id": "tidecall", "name": "Tidecall", "max_rank": 5, "cost": 1, "requires": {"focus": 2}},
    {"id": "blink", "name": "Blink", "max_rank": 1, "cost": 2, "requires": {"focus": 3, "agility": 3}},
    {"id": "starfall", "name": "Starfall", "max_rank": 1, "cost": 5, "requires": {"focus": 5, "luck": 3}},
    {"id": "flame_blade", "name": "Flame Blade", "max_rank": 3, "cost": 2, "requires": {"swordplay": 2, "spark": 3}},
    {"id": "archery", "name": "Archery", "max_rank": 5, "cost": 1, "requires": {"agility": 1}},
    {"id": "volley", "name": "Volley", "max_rank": 3, "cost": 1, "requires": {"archery": 3}},
    {"id": "tracking", "name": "Tracking", "max_rank": 5, "cost": 1},
    {"id": "beast_lore", "name": "Beast Lore", "max_rank": 3, "cost": 1, "requires": {"tracking": 2}},
    {"id": "snare", "name": "Snare", "max_rank": 3, "cost": 1, "requires": {"tracking": 1}},
    {"id": "wolf_companion", "name": "Wolf Companion", "max_rank": 3, "cost": 2, "requires": {"tracking": 3, "beast_lore": 1}},
    {"id": "hawk_companion", "name": "Hawk Companion", "max_rank": 3, "cost": 2, "requires": {"tracking": 3}, "excludes": ["wolf_companion"]},
    {"id": "pack_leader", "name": "Pack Leader", "max_rank": 1, "cost": 4, "requires": {"wolf_companion": 3}},
    {"id": "poison_tips", "name": "Poison Tips", "max_rank": 3, "cost": 1, "requires": {"herbalism": 2, "archery": 1}},
    {"id": "lockpicking", "name": "Lockpicking", "max_rank": 5, "cost": 1, "requires": {"luck": 1}},
    {"id": "haggling", "name": "Haggling", "max_rank": 3, "cost": 1},
    {"id": "smithing", "name": "Smithing", "max_rank": 5, "cost": 1, "requires": {"vigor": 1}}
  ]
}
