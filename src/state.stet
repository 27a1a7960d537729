// What the server saves. The tables are private to this module, so everything else reads them
// through access.stet and changes them through changes.stet. rules.stet says how they may change.
part access, blindness, changes, privacy, review, rules, terms, upgrade

import calls
import time { Date }
import server/backend { Staff, User }
import server/members
import server/saved_state { Tx }
import server/store
import ../share/flowers { Flower }
import ./certificate { Certificate, LaterResults, Variety }
import ./certificates
import ./crop { Crop }
import ./day { Day }
import ./judging
import ./recent
import ./results
import ./roles { Role }
import ./vase { Reading, Reason, Tally, Vase, Vote, Withdrawal }

// A form shows the message that follows each `where`.
pub type UserName = Text
  where not it.is_blank() and it.char_count() <= 100, "Enter a name of up to 100 characters."

pub type VarietyName = Text
  where not it.is_blank() and it.char_count() <= 60, "Enter a variety of up to 60 characters."

pub type Lot = Text where it.char_count() <= 40, "Keep the lot to 40 characters."

pub type VaseCount = Int where 1 <= it <= 24, "Choose from 1 to 24 vases."

// Where a batch came from. `lot` is the grower's own reference, and may be empty.
pub data Label { grower_id: Text, flower: Flower, variety: VarietyName, lot: Lot }

pub fn Label.crop(self) -> Crop {
  claim every crop: Crop { @is_of(crop) == (crop == result) }

  Crop.of(@grower_id, @flower, @variety)
}

pub data Batch { label: Label, set_up_on: Date }

pub data BatchIndexes { grower: store.Index<Text> }

pub BatchIndexes is store.Indexes<Int, Batch> {
  fn add_keys(edit self, _number: Int, batch: Batch) { @grower.add(batch.label.grower_id) }
}

pub data VaseIndexes {
  batch: store.Index<Int>,
  is_standing: store.Index<Bool>,
  standing_in: store.Index<Int>,  // The batch, for as long as the vase is standing.
  ended_on: store.Index<Date>,
}

pub VaseIndexes is store.Indexes<Int, Vase> {
  fn add_keys(edit self, _number: Int, vase: Vase) {
    @batch.add(vase.batch)
    @is_standing.add(vase.is_standing())
    if vase.is_standing() { @standing_in.add(vase.batch) }
    if vase.end_date() is some(date) { @ended_on.add(date) }
  }
}

type Vases = store.Table<Int, Vase, store.InMemory, VaseIndexes>

pub data CertificateIndexes {
  grower: store.Index<Text>,
  issued_on: store.Index<(Text, Date)>,  // The grower and the date.
  unended: store.Index<Crop>,            // Until the certificate has ended.
}

pub CertificateIndexes is store.Indexes<Text, Certificate> {
  fn add_keys(edit self, _code: Text, issued: Certificate) {
    @grower.add(issued.grower_id)
    @issued_on.add((issued.grower_id, issued.statement.date))
    if issued.ending is none { @unended.add(issued.crop()) }
  }
}

type Certificates = store.Table<Text, Certificate, store.InMemory, CertificateIndexes>

pub type State {
  // By user id. Show these to others, and not email addresses.
  names: store.Table<Text, UserName> = store.Table(),
  // The ids of everyone who has kept the room or had a batch in it, and so knows who grew what.
  insiders: store.Table<Text, ()> = store.Table(),
  batches: store.Table<Int, Batch, store.InMemory, BatchIndexes> = store.Table(),  // by number
  vases: Vases = store.Table(),                                                    // by number

  // By date, vase and judge, so a judge has at most one vote on a vase each day.
  votes: store.Table<(Date, Int, Text), Vote> = store.Table(),
  certificates: Certificates = store.Table(),  // by the code in its link

  // The latest day on which a vote, a batch, a withdrawal or a keeper's closing was recorded. The
  // clock may close it, but never moves it. `day.at(now)` is the day that the room is in.
  pub readonly day: Day = day.before_first_day,
  is_day_upgraded: Bool = false,  // See upgrade.stet.

  // The latest numbers that were given out. They only go up, so that none is used twice.
  last_batch: Int = 0,
  last_vase: Int = 0,
}

pub State is store.Tables

pub const database = saved_state.Database<State>.new()

// Users sign in with an email address that they've shown is theirs. Their session is in a cookie.
pub const store_options: saved_state.Options = saved_state.Options {
  members: members.Options {
    token_transport: :cookie,
    names: :confirmed_emails,
    top_role: Role.admin.rank(),  // So that an admin who leaves can be removed by another.
  },
  max_change_bytes: 1 << 30,  // A closing rewrites each certificate that it ends.
}

fn State.standing(self) -> List<(Int, Vase)> {
  @vases.all_with_key(it => it.is_standing, true).to_list()
}

fn State.is_running(self, batch: Int) -> Bool {
  claim result == @has_standing(batch)

  @vases.count_by(it => it.standing_in, batch) > 0
}

fn State.running_batches(self) -> List<Int> {
  claim every batch: Int { result.has(batch) == @has_standing(batch) }

  standing = @standing()
  batches = standing.map(((_, vase)) => vase.batch)
  prove every number: Int {
    if @vases.row(number) is some(vase) and vase.is_standing() {
      standing.has((number, vase)) and batches.has(vase.batch)
    }
  }

  prove every batch: Int {
    if @has_standing(batch) { batches.has(batch) }
  }

  prove every batch in batches { @has_standing(batch) }
  Set.of(batches).keys()
}

// The store only promises that `count_by` is exact up to this (`stet doc STORE-PROOFS`). It's far
// more rows than fit in memory.
const most_that_an_index_counts = 1 << 50

fn State.count_issued(self, grower_id: Text, date: Date) -> Int {
  // The rules and the code both call this, so only this claim would notice a mistake in it.
  claim result == min(@certificates_dated(grower_id, date).size(), most_that_an_index_counts)

  @certificates.count_by(it => it.issued_on, (grower_id, date))
}

fn State.has_batch(self, id: Str) -> Bool { @batches.count_by(it => it.grower, id) > 0 }

fn State.votes_on(self, date: Date, number: Int) -> List<Vote> {
  // The rules and the code both call this, so only this claim would notice a mistake in it.
  claim result == @ballots(date, number).map(((_, vote)) => vote)

  rows = @votes.all().under((date, number)).to_list()
  prove every row in rows { row.0.0 == date and row.0.1 == number }
  prove every row in rows { @ballots(date, number).has(row) }
  prove every row in @ballots(date, number) { rows.has(row) }
  prove every j in 0..rows.size {
    every i in 0..j { rows[i].0 < rows[j].0 }
  }

  proof same_members_sorted(rows, @ballots(date, number), (a, b) => a.0 < b.0)
  rows.map(((_, vote)) => vote)
}

// Whether this person has a vote on any of this batch's vases, on any day.
fn State.has_voted_on(self, batch: Int, id: Str) -> Bool {
  // The rules and the code both call this, so only this claim would notice a mistake in it.
  claim result == any key: (Date, Int, Text) {
    @votes.row(key) is not none and @vases.row(key.1)?.batch == batch and key.2 == id
  }

  // This tries each date, since an index of the votes would triple the server's memory.
  (first, last) = @span_of_votes() else return false
  numbers = @vases.all_with_key(it => it.batch, batch).keys()
  day.each_date(first, last).any(date => numbers.any(number => @votes.has((date, number, id))))
}

// Returns the dates of the room's earliest vote and of its latest.
fn State.span_of_votes(self) -> (Date, Date)? {
  claim every key: (Date, Int, Text) {
    @votes.row(key) is none or (result is some((first, last)) and first <= key.0 <= last)
  }

  for earliest in @votes.all() {
    for latest in @votes.all().reversed() { return (earliest.key().0, latest.key().0) }
  }

  none
}

// Returns this vase as it will be once the saved day is closed.
fn State.once_closed(self, number: Int, vase: Vase) -> Vase {
  // The rules and the code both call this, so only this claim would notice a mistake in it.
  claim if vase.is_standing()
      and (every earlier in vase.readings { earlier.day < vase.day_on(@day.date) }) {
    @is_verdict_on(number, vase, result)
  }

  // It records no other day, so it keeps the rule that no record runs ahead of the room.
  claim every reading in result.readings {
    vase.readings.has(reading) or reading.day == vase.day_on(@day.date)
  }

  vase.after(Reading.of(vase.day_on(@day.date), @votes_on(@day.date, number)))
}

// Whether this vase has had no vote and is still in the test. A closed day's votes leave a reading.
fn State.is_untouched(self, number: Int, vase: Vase) -> Bool {
  vase.readings.is_empty()
    and vase.withdrawal is none
    and @votes.count_under((@day.date, number)) == 0
}
