// One system's backups on one disk. A *chain* is a full and the incrementals that follow it. This
// is the only module that can delete a backup.

pub type Kind = full | incremental

pub data Backup { night: Int, kind: Kind, megabytes: Int }

// Consecutive backups from one shelf.
pub data Span { first_night: Int, last_night: Int, count: Int, megabytes: Int }

pub type Shelf {
  // Every backup ever made, oldest first. The first `deleted` of them are gone.
  pub readonly history: List<Backup> = [],
  pub readonly deleted: Size = 0,
  pub readonly used_mb: Int = 0,
  // Where the newest chain starts in the history, and its size.
  chain_start: Size = 0,
  chain_mb: Int = 0,
}
  claim @deleted <= @chain_start <= @history.size
  claim @history.is_empty() or starts_chain(@history, 0)
  claim @history.is_empty() or starts_chain(@history, @deleted)
  claim @history.is_empty() or starts_newest_chain(@history, @chain_start)
  claim @used_mb == total_mb(@history[@deleted..])
  claim @chain_mb == total_mb(@history[@chain_start..])

pub spec fn total_mb(backups: [Backup]) -> Int { backups.sum(backup => backup.megabytes) }

pub spec fn starts_chain(history: [Backup], at: Int) -> Bool {
  0 <= at < history.size and history[at].kind == :full
}

pub spec fn starts_newest_chain(history: [Backup], at: Int) -> Bool {
  starts_chain(history, at) and every later in at + 1..history.size { history[later].kind != :full }
}

// All that's in the newest full, and in the backups since.
pub spec fn newest_chain_mb(history: [Backup]) -> Int {
  total_mb(history[(history.find_last_where(backup => backup.kind == :full) else 0)..])
}

// An incremental depends on the backup before it, and on all that that one depends on.
pub spec fn depends_on(history: [Backup], later: Int, earlier: Int) -> Bool {
  0 <= earlier < later < history.size
    and every between in earlier + 1..later + 1 { history[between].kind == :incremental }
}

// The span describes the backups from position `from` up to `to`.
pub spec fn is_span_of(span: Span, history: [Backup], from: Int, to: Int) -> Bool {
  0 <= from < to <= history.size
    and span.count == to - from
    and span.first_night == history[from].night
    and span.last_night == history[to - 1].night
    and span.megabytes == total_mb(history[from..to])
}

pub proof fn nothing_kept_depends_on_a_deleted_backup(shelf: Shelf, kept: Int, gone: Int) {
  require gone < shelf.deleted <= kept

  claim not depends_on(shelf.history, kept, gone)
}

pub proof fn the_newest_backup_is_never_deleted(shelf: Shelf) {
  claim shelf.history.is_empty() or shelf.deleted < shelf.history.size
}

pub fn Shelf.new() -> Shelf { Shelf {} }

// An incremental needs a backup to build on.
pub spec fn can_add(shelf: Shelf, backup: Backup) -> Bool {
  backup.kind == :full or not shelf.history.is_empty()
}

pub fn Shelf.add(edit self, backup: Backup) {
  proved require can_add(self, backup)
  claim @history == old @history + [backup] and @deleted == old @deleted
  claim @used_mb == old @used_mb + backup.megabytes

  if backup.kind == :full {
    @chain_start = @history.size
    @chain_mb = 0
  }

  @history.push(backup)
  @chain_mb += backup.megabytes
  @used_mb += backup.megabytes
}

pub fn Shelf.oldest_kept(self) -> Backup {
  require not @history.is_empty()

  @history[@deleted]
}

// All that has to be read to restore the newest backup.
pub fn Shelf.newest_chain(self) -> Span {
  require not @history.is_empty()
  claim starts_newest_chain(@history, @history.size - result.count)
  claim is_span_of(result, @history, @history.size - result.count, @history.size)

  Span {
    first_night: @history[@chain_start].night,
    last_night: @history[@history.size - 1].night,
    count: @history.size - @chain_start,
    megabytes: @chain_mb,
  }
}

// Nothing more can go: each later chain has a backup before it that's still within its retention.
pub spec fn is_pruned(history: [Backup], deleted: Int, tonight: Int, keep_days: Int) -> Bool {
  every at in deleted + 1..history.size {
    if starts_chain(history, at) {
      any earlier in 0..at { tonight - history[earlier].night < keep_days }
    }
  }
}

// Deletes each chain whose backups are all at least `keep_days` old, apart from the newest chain.
pub fn Shelf.prune(edit self, tonight: Int, keep_days: Int) -> Span? {
  claim @history == old @history and @deleted >= old @deleted
  claim every at in (old @deleted)..@deleted { tonight - @history[at].night >= keep_days }
  claim @used_mb == old @used_mb - (result?.megabytes else 0)
  claim is_pruned(@history, @deleted, tonight, keep_days)
  claim (result is none) == (@deleted == old @deleted)
  claim if result is some(span) { is_span_of(span, @history, old @deleted, @deleted) }

  first_kept = @first_needed(tonight, keep_days)
  if first_kept == @deleted { return none }

  span = Span {
    first_night: @history[@deleted].night,
    last_night: @history[first_kept - 1].night,
    count: first_kept - @deleted,
    megabytes: @history[@deleted..first_kept].sum(backup => backup.megabytes),
  }

  @deleted = first_kept
  @used_mb -= span.megabytes
  span
}

// The position of the newest full that has only expired backups before it.
fn Shelf.first_needed(self, tonight: Int, keep_days: Int) -> Size {
  claim @deleted <= result <= @chain_start
  claim @history.is_empty() or starts_chain(@history, result)
  claim every at in @deleted..result { tonight - @history[at].night >= keep_days }
  claim is_pruned(@history, result, tonight, keep_days)

  var first = @deleted
  for at in @deleted..@chain_start {
    if tonight - @history[at].night < keep_days { break }
    if @history[at + 1].kind == :full { first = at + 1 }
  }

  first
}

// Dates then pick out the same backups as positions do.
pub spec fn is_in_order(history: [Backup], night_count: Int) -> Bool {
  every later, backup in history {
    backup.night < night_count
      and every earlier in 0..later { history[earlier].night < backup.night }
  }
}

// A shelf as it is before the first night, with the backups that the site file lists.
pub type Listed { pub readonly shelf: Shelf }
  claim @shelf.deleted == 0 and is_in_order(@shelf.history, 0)

pub type Misfit = not_before_start | not_after_last | no_earlier_full

pub fn Listed.new() -> Listed { Listed { shelf: Shelf() } }

// Backups have to be added oldest first.
pub fn Listed.add(edit self, backup: Backup) {
  claim if succeeds { @shelf.history == old @shelf.history + [backup] }

  if backup.night >= 0 { fail Misfit.not_before_start }
  if @shelf.history.last() is some(last) {
    if backup.night <= last.night { fail Misfit.not_after_last }
  } else if backup.kind == :incremental {
    fail Misfit.no_earlier_full
  }

  @shelf.add(backup)
}
