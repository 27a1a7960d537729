// Frees a room that was left stuck before the wrong-clock fix. Until that fix, the server saved
// every date that its clock showed, and not just those with a record. So a clock that jumped ahead
// left the room waiting for a day on which nothing was recorded. This runs once for each room.
part of state

// Such a room has no trace of the empty days that a keeper closed. So it only comes back as far as
// the end of today, in case today was one of them.
pub fn State.upgrade_day(edit self, now: Moment) {
  if @is_day_upgraded { return }
  @is_day_upgraded = true
  today = Day { date: day.today(now), is_closed: true }
  if @is_stuck_after(today) { @day = today }
}

// Whether the saved day is later than this one, though nothing shows a record on any such day.
fn State.is_stuck_after(self, earlier: Day) -> Bool {
  earlier.date < @day.date
    and not @day.is_closed
    and @votes.all().after(earlier.date).count() == 0
    and @has_no_vase_record_after(earlier)
}

// This is the one change that may put the saved day back.
fn frees_stuck_room(before: State, after: State, now: Moment) -> Bool {
  not before.is_day_upgraded
    and after.is_day_upgraded
    and after.day == Day { date: day.today(now), is_closed: true }
    and before.is_stuck_after(after.day)
}
