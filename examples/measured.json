{
  "blank_cost": 7.00,
  "operations": [
    {"number": 10, "name": "Saw", "kind": "soft",
     "part_cost": 1.50, "part_minutes": 2, "setup_cost": 10, "setup_minutes": 10},
    {"number": 20, "name": "Turn", "kind": "soft",
     "part_cost": 12, "part_minutes": 8, "setup_cost": 60, "setup_minutes": 45},
    {"number": 30, "name": "Drill", "kind": "soft",
     "part_cost": 4, "part_minutes": 3, "setup_cost": 30, "setup_minutes": 20},
    {"number": 40, "name": "Harden", "kind": "harden",
     "part_cost": 3, "part_minutes": 0, "setup_cost": 80},
    {"number": 50, "name": "Grind", "kind": "hard",
     "part_cost": 9, "part_minutes": 6, "setup_cost": 50, "setup_minutes": 30},
    {"number": 60, "name": "Inspect", "kind": "finish", "part_cost": 2, "part_minutes": 1.5}
  ],
  "dimensions": [
    {"name": "journal", "kind": "outer", "blank": 45,
     "old": {"nominal": 40, "upper": 0, "lower": -0.016},
     "new": {"nominal": 40.21, "upper": 0, "lower": -0.016},
     "cuts": [{"operation": 20, "leaves": 0.3},
              {"operation": 50, "min_stock": 0.1, "max_removal": 0.5}]},
    {"name": "bore", "kind": "inner",
     "old": {"nominal": 10, "upper": 0.1, "lower": 0},
     "new": {"nominal": 10, "upper": 0.1, "lower": 0},
     "cuts": [{"operation": 30}]},
    {"name": "pitch", "kind": "position",
     "old": {"nominal": 25, "upper": 0.1, "lower": -0.1},
     "new": {"nominal": 25, "upper": 0.1, "lower": -0.1},
     "cuts": [{"operation": 30}]}
  ],
  "groups": [
    {"after": 20, "good": 12, "measured": {"journal": {"min": 40.294, "max": 40.3}}},
    {"after": 20, "good": 8, "measured": {"journal": {"min": 40.284, "max": 40.2939}}},
    {"after": 30, "good": 5}
  ]
}
