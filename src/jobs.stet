// The board of paid jobs. It goes by the shop's map alone, since this module can't see the real
// dungeon.
import ./chart { Chart }
import ./game { season_days }
import ./grid { Spot }

const first_posting_day = 6
const days_open = 3

// Jobs are posted in this order, and listed in it.
pub table Kind | fee_per_level: Size {
  survey       | 10
  bounty       | 20
  parcel       | 15
}

pub data Job { kind: Kind, room: Spot, last_day: Int, accepted_on: Int? = none }

pub fn Job.fee(self) -> Size { @kind.fee_per_level * @room.level }

pub fn Job.deposit(self) -> Size { @fee() / 5 }

pub fn Job.is_open(self, day: Int) -> Bool { day <= @last_day }

// Whether it was accepted, and has run out by this day.
pub fn Job.has_lapsed(self, day: Int) -> Bool { @accepted_on is not none and day > @last_day }

// Every job that has been posted this season, oldest first.
pub type Board { pub readonly jobs: List<Job> = [] }

pub fn Board.new() -> Board { Board {} }

// Posts the morning's job, if there's a room that fits.
pub fn Board.post(edit self, map: Chart, day: Int) {
  if day < first_posting_day or day > season_days { return }
  kind = Kind.all[(day - first_posting_day) % Kind.all.size]
  room = @choose_room(kind, map) else return
  @jobs.push(Job { kind, room, last_day: min(day + days_open - 1, season_days) })
}

fn Board.choose_room(self, kind: Kind, map: Chart) -> Spot? {
  grid.rooms.filter(room => @may_post(kind, room, map)).min_by(room => {
    seen_on = if kind == :survey { map.sightings[:floor(room)].when.day } else { 0 }
    (seen_on, -room.level, room.column)
  })
}

fn Board.may_post(self, kind: Kind, room: Spot, map: Chart) -> Bool {
  has_news = match kind {
    :survey | :parcel => map.has(:floor(room))
    :bounty => map.band(room) is not none
  }

  has_news
    and map.band(room)?.beast != :wyrm
    and not @jobs.any(job => job.kind == kind and job.room == room)
}

pub fn Board.open_jobs(self, day: Int) -> List<Job> { @jobs.filter(job => job.is_open(day)) }

// The position of the job of this kind that's open. Each closes before the next is posted.
pub fn Board.find_open(self, kind: Kind, day: Int) -> Size? {
  @jobs.find_where(job => job.kind == kind and job.is_open(day))
}

pub fn Board.accept(edit self, nth: Size, day: Int) { @jobs[nth].accepted_on = day }

// The jobs that ran out last night.
pub fn Board.newly_lapsed(self, day: Int) -> List<Job> {
  @jobs.filter(job => job.has_lapsed(day) and not job.has_lapsed(day - 1))
}

// Whether the job of delivering a parcel to this room has lapsed.
pub fn Board.is_parcel_late(self, room: Spot, day: Int) -> Bool {
  @jobs.any(job => job.kind == :parcel and job.room == room and job.has_lapsed(day))
}
