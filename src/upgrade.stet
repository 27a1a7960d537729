// An earlier release saved every date that the clock showed, and so may have left the room waiting
// for a day on which nothing was recorded. The first start of this one frees it.
part of state

// That release kept no trace of the empty days that a keeper closed. So the room only comes back
// as far as the end of today, in case today was one of them.
pub fn State.upgrade_day(edit self, now: Moment) {
  if @is_day_upgraded { return }
  @is_day_upgraded = true
  today = Day { date: day.today(now), is_closed: true }
  if @is_stuck_after(today) { @day = today }
}

// Whether the saved day is later than this one, though nothing shows a record on any such day.
fn State.is_stuck_after(self, earlier: Day) -> Bool {
  earlier.date < @day.date
    and not @day.is_closed
    and @votes.all().after(earlier.date).count() == 0
    and @has_no_vase_record_after(earlier)
}

fn State.has_no_vase_record_after(self, last: Day) -> Bool {
  @vases.all().to_list().all(((_, vase)) => {
    fits_day(vase, last) and (vase.withdrawal?.day else 0) <= vase.day_on(last.date)
  })
}

// This is the one change that may put the saved day back.
fn frees_stuck_room(before: State, after: State, now: Moment) -> Bool {
  not before.is_day_upgraded
    and after.is_day_upgraded
    and after.day == Day { date: day.today(now), is_closed: true }
    and before.is_stuck_after(after.day)
}
