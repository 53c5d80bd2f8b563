{
  "start": "2027-01-11",
  "link_mbps": 40,
  "window_minutes": {"mon": 540, "tue": 540, "wed": 540, "thu": 540, "fri": 840, "sat": 1200, "sun": 840},
  "restore_mbps": 400,
  "restore_minutes_per_backup": 3,
  "disks": [
    {"name": "red", "capacity_mb": 1500000, "fetch_minutes": 60,
     "off_site": [{"from": "2027-01-18", "to": "2027-01-24", "every_days": 14}]},
    {"name": "blue", "capacity_mb": 1500000, "fetch_minutes": 60,
     "off_site": [{"from": "2027-01-11", "to": "2027-01-17", "every_days": 14}]}
  ],
  "systems": [
    {"name": "file-share", "size_mb": 150000, "growth_mb_per_year": 24000, "change_mb_per_day": 900,
     "keep_days": 28, "restore_goal_minutes": 240},
    {"name": "mail", "size_mb": 90000, "growth_mb_per_year": 15000, "change_mb_per_day": 700,
     "keep_days": 28, "restore_goal_minutes": 180},
    {"name": "photos", "size_mb": 120000, "growth_mb_per_year": 30000, "change_mb_per_day": 150,
     "keep_days": 14, "restore_goal_minutes": 480},
    {"name": "donor-db", "size_mb": 18000, "growth_mb_per_year": 4000, "change_mb_per_day": 1200,
     "keep_days": 60, "restore_goal_minutes": 120},
    {"name": "accounts", "size_mb": 6000, "growth_mb_per_year": 900, "change_mb_per_day": 250,
     "keep_days": 90, "restore_goal_minutes": 120},
    {"name": "payroll", "size_mb": 2500, "growth_mb_per_year": 300, "change_mb_per_day": 60,
     "keep_days": 90, "restore_goal_minutes": 120},
    {"name": "website", "size_mb": 9000, "growth_mb_per_year": 1500, "change_mb_per_day": 100,
     "keep_days": 14, "restore_goal_minutes": 180},
    {"name": "case-notes", "size_mb": 30000, "growth_mb_per_year": 6000, "change_mb_per_day": 400,
     "keep_days": 60, "restore_goal_minutes": 150},
    {"name": "volunteers", "size_mb": 3000, "growth_mb_per_year": 500, "change_mb_per_day": 80,
     "keep_days": 28, "restore_goal_minutes": 240},
    {"name": "wiki", "size_mb": 5000, "growth_mb_per_year": 1200, "change_mb_per_day": 40,
     "keep_days": 28, "restore_goal_minutes": 480},
    {"name": "directory", "size_mb": 1200, "growth_mb_per_year": 100, "change_mb_per_day": 50,
     "keep_days": 28, "restore_goal_minutes": 100},
    {"name": "phones", "size_mb": 800, "growth_mb_per_year": 50, "change_mb_per_day": 10,
     "keep_days": 14, "restore_goal_minutes": 240}
  ]
}
