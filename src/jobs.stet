// The board of paid jobs. It goes by the shop's map alone, since this module can't see the real
// dungeon.
import ./chart { Chart, Subject }
import ./game { season_days }
import ./grid { Spot }

const first_posting_day = 6
const days_open = 3

// Jobs are posted in this order, and listed in it.
pub table Kind | fee_per_level: Size {
  survey       | 10
  bounty       | 20
  parcel       | 15
}

pub data Job {
  kind: Kind,
  room: Spot,
  last_day: Int,
  accepted_on: Int? = none,
  is_done: Bool = false,
}

pub fn Job.fee(self) -> Size { @kind.fee_per_level * @room.level }

pub fn Job.deposit(self) -> Size { @fee() / 5 }

pub fn Job.is_open(self, day: Int) -> Bool { not @is_done and day <= @last_day }

// Whether it was accepted, and has run out undone by this day.
pub fn Job.has_lapsed(self, day: Int) -> Bool {
  @accepted_on is not none and not @is_done and day > @last_day
}

// Whether it's open and accepted, and the map shows that it's been done.
fn Job.is_earned(self, map: Chart, day: Int) -> Bool {
  since = @accepted_on else return false
  @is_open(day) and match @kind {
    :survey => has_news(map, :floor(@room), since) and has_news(map, :monsters(@room), since)
    :bounty => has_news(map, :monsters(@room), since) and map.band(@room) is none
    :parcel => map.floor(@room) is some(floor) and floor.things.has(:parcel(@room))
  }
}

fn has_news(map: Chart, subject: Subject, since: Int) -> Bool {
  map.sightings.get(subject) is some(sighting) and sighting.when.day >= since
}

// Every job that has been posted this season, oldest first.
pub type Board { pub readonly jobs: List<Job> = [] }

pub fn Board.new() -> Board { Board {} }

// Posts the morning's job, if there's a room that fits.
pub fn Board.post(edit self, map: Chart, day: Int) {
  if day < first_posting_day or day > season_days { return }
  kind = Kind.all[(day - first_posting_day) % Kind.all.size]
  room = @choose_room(kind, map) else return
  @jobs.push(Job { kind, room, last_day: min(day + days_open - 1, season_days) })
}

fn Board.choose_room(self, kind: Kind, map: Chart) -> Spot? {
  grid.rooms.filter(room => @may_post(kind, room, map)).min_by(room => {
    seen_on = if kind == :survey { map.sightings[:floor(room)].when.day } else { 0 }
    (seen_on, -room.level, room.column)
  })
}

fn Board.may_post(self, kind: Kind, room: Spot, map: Chart) -> Bool {
  is_shown = match kind {
    :survey | :parcel => map.has(:floor(room))
    :bounty => map.band(room) is not none
  }

  is_shown
    and map.band(room)?.beast != :wyrm
    and not @jobs.any(job => job.kind == kind and job.room == room)
}

pub fn Board.open_jobs(self, day: Int) -> List<Job> { @jobs.filter(job => job.is_open(day)) }

// The position of the job of this kind that's open. Each closes before the next is posted.
pub fn Board.find_open(self, kind: Kind, day: Int) -> Size? {
  @jobs.find_where(job => job.kind == kind and job.is_open(day))
}

pub fn Board.accept(edit self, nth: Size, day: Int) { @jobs[nth].accepted_on = day }

// Takes the jobs that the map shows to be done off the board, and returns them to be paid.
pub fn Board.settle(edit self, map: Chart, day: Int) -> List<Job> {
  earned = @jobs.filter(job => job.is_earned(map, day))
  for edit job in @jobs {
    if job.is_earned(map, day) { job.is_done = true }
  }

  earned
}

// The jobs that ran out last night.
pub fn Board.newly_lapsed(self, day: Int) -> List<Job> {
  @jobs.filter(job => job.has_lapsed(day) and not job.has_lapsed(day - 1))
}

// Whether the job of delivering a parcel to this room has lapsed.
pub fn Board.is_parcel_late(self, room: Spot, day: Int) -> Bool {
  @jobs.any(job => job.kind == :parcel and job.room == room and job.has_lapsed(day))
}
