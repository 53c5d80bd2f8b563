// Makes a backup a night: F is a full of 100 MB, and i is an incremental of 1 MB.
fn shelf_of(pattern: Str) -> Shelf {
  var shelf = Shelf()
  for night, letter in pattern.bytes {
    shelf.add(
      if letter == 'F' {
        Backup { night, kind: :full, megabytes: 100 }
      } else {
        Backup { night, kind: :incremental, megabytes: 1 }
      }
    )
  }

  shelf
}

test "an expired full stays until its last incremental expires" {
  var shelf = shelf_of("FiiFi")
  expect shelf.prune(4, keep_days: 3) is none
  expect shelf.used_mb == 203
  expect shelf.prune(5, keep_days: 3)
    == Span { first_night: 0, last_night: 2, count: 3, megabytes: 102 }
  expect shelf.used_mb == 101
}

test "the newest chain stays, however old it is" {
  var shelf = shelf_of("FiFFii")
  expect shelf.prune(1000, keep_days: 1)?.count == 3
  expect shelf.prune(2000, keep_days: 1) is none
  expect shelf.newest_chain() == Span { first_night: 3, last_night: 5, count: 3, megabytes: 102 }
}

test "an empty shelf has nothing to delete" {
  var shelf = Shelf()
  expect shelf.prune(9, keep_days: 1) is none
}
