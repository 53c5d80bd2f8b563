{
  "start": "2027-01-11",
  "link_mbps": 20,
  "window_minutes": {"mon": 480, "tue": 480, "wed": 480, "thu": 480, "fri": 480, "sat": 720, "sun": 0},
  "restore_mbps": 200,
  "restore_minutes_per_backup": 5,
  "disks": [
    {"name": "red", "capacity_mb": 250000,
     "off_site": [{"from": "2027-01-18", "to": "2027-01-24", "every_days": 14}]},
    {"name": "blue", "capacity_mb": 250000,
     "off_site": [{"from": "2027-01-11", "to": "2027-01-17", "every_days": 14}]}
  ],
  "systems": [
    {"name": "files", "size_mb": 60000, "growth_mb_per_year": 9000, "change_mb_per_day": 400,
     "keep_days": 14, "restore_goal_minutes": 180},
    {"name": "mail", "size_mb": 20000, "growth_mb_per_year": 4000, "change_mb_per_day": 300,
     "keep_days": 14, "restore_goal_minutes": 60}
  ]
}
