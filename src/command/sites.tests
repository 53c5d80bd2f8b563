// The site files that several of the command's tests start from.

// A site that starts on Mon 2027-01-11, and has these other fields. Each night's window is
// `minutes` long, but for the `except` days. The usual link carries 60 MB a minute.
pub fn site_with(minutes: Int, except: [(Str, Int)] = [], link_mbps: Int = 8, fields: Str) -> Text {
  windows = ["mon", "tue", "wed", "thu", "fri", "sat", "sun"].map(day => {
    "\"{day}\": {except.first_where(each => each.0 == day)?.1 else minutes}"
  })

  """
    \{"start": "2027-01-11", "link_mbps": {link_mbps}, "window_minutes": \{{windows.join(", ")}},
     {fields}}
    """
}

// Only Mondays have room for a full, and the goal allows a week's chain, so there's only one plan.
pub const one_system = `
  {"start": "2027-01-11", "link_mbps": 8,
   "window_minutes": {"mon": 30, "tue": 2, "wed": 2, "thu": 2, "fri": 2, "sat": 2, "sun": 0},
   "restore_minutes_per_backup": 10,
   "disks": [{"name": "red", "capacity_mb": 3000, "off_site_weekdays": ["wed"]}],
   "systems": [{"name": "mail", "size_mb": 1000, "growth_mb_per_year": 365,
     "change_mb_per_day": 9, "keep_days": 1, "restore_goal_minutes": 75}]}
  `

pub fn spare_site() -> Text {
  site_with(480, except: [("sat", 1200)], link_mbps: 40, fields: `
    "disks": [
      {"name": "main", "capacity_mb": 2000000,
       "off_site": [{"from": "2027-03-01", "to": "2027-04-11"}]},
      {"name": "spare", "capacity_mb": 320000}],
    "systems": [
      {"name": "files", "size_mb": 200000, "growth_mb_per_year": 5000, "change_mb_per_day": 200,
       "keep_days": 30, "restore_goal_minutes": 1440}]
    `)
}

pub fn archive_site(minutes: Int, saturday_minutes: Int) -> Text {
  site_with(minutes, except: [("sat", saturday_minutes)], link_mbps: 100, fields: `
    "disks": [{"name": "a", "capacity_mb": 1000000}],
    "systems": [
      {"name": "archive", "size_mb": 400000, "growth_mb_per_year": 1000, "change_mb_per_day": 10,
       "keep_days": 365, "restore_goal_minutes": 1440}]
    `)
}

// The desk's disk is away at weekends, and a night has room for only one of the two fulls.
pub const desk_and_safe = `
  {"start": "2027-01-14", "link_mbps": 8, "restore_mbps": 16,
   "window_minutes": {"mon": 20, "tue": 20, "wed": 20, "thu": 20, "fri": 20, "sat": 20, "sun": 20},
   "disks": [
     {"name": "desk", "capacity_mb": 50000, "off_site_weekdays": ["sat", "sun"]},
     {"name": "safe", "capacity_mb": 50000, "fetch_minutes": 30}],
   "systems": [
     {"name": "db", "size_mb": 700, "growth_mb_per_year": 0, "change_mb_per_day": 10,
      "keep_days": 7, "restore_goal_minutes": 120,
      "cycle": [
        {"disk": "desk", "fulls_from": "2027-01-19", "every_nights": 14},
        {"disk": "safe", "fulls_from": "2027-01-23", "every_nights": 14}]},
     {"name": "files", "size_mb": 1000, "growth_mb_per_year": 0, "change_mb_per_day": 10,
      "keep_days": 7, "restore_goal_minutes": 120,
      "cycle": [
        {"disk": "desk", "fulls_from": "2027-01-20", "every_nights": 14},
        {"disk": "safe", "fulls_from": "2027-01-24", "every_nights": 14}]}]}
  `
