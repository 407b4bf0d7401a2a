// The board of paid jobs. It goes by the shop's map alone, since this module can't see the real
// dungeon.
import ./chart { Chart, Subject }
import ./game { season_days }
import ./grid { Spot }

const first_posting_day = 6
const days_open = 3

// Jobs are posted in this order, and listed in it.
pub table Kind | fee_per_level: Size {
  survey       | 10
  bounty       | 20
  parcel       | 15
}

pub data Job {
  kind: Kind,
  room: Spot,
  last_day: Int,
  accepted_on: Int? = none,
  is_done: Bool = false,
}

pub fn Job.fee(self) -> Size {
  claim result
    == @room.level * match @kind {
      :survey => 10
      :bounty => 20
      :parcel => 15
    }

  @kind.fee_per_level * @room.level
}

pub fn Job.deposit(self) -> Size {
  claim 5 * result == @fee()

  @fee() / 5
}

pub fn Job.is_open(self, day: Int) -> Bool { not @is_done and day <= @last_day }

// Whether it was accepted, and has run out undone by this day.
pub fn Job.has_lapsed(self, day: Int) -> Bool {
  @accepted_on is not none and not @is_done and day > @last_day
}

// Whether it's open and accepted, and the map shows that it's been done.
pub spec fn Job.is_due(self, map: Chart, day: Int) -> Bool {
  since = @accepted_on else return false
  floor_day = map.sightings.get(:floor(@room))?.when.day else since - 1
  monsters_day = map.sightings.get(:monsters(@room))?.when.day else since - 1
  not @is_done and day <= @last_day and match @kind {
    :survey => min(floor_day, monsters_day) >= since
    :bounty => monsters_day >= since and map.band(@room) is none
    :parcel => map.floor(@room)?.things.has(:parcel(@room)) == true
  }
}

fn Job.is_earned(self, map: Chart, day: Int) -> Bool {
  claim result == @is_due(map, day)

  since = @accepted_on else return false
  @is_open(day) and match @kind {
    :survey => has_news(map, :floor(@room), since) and has_news(map, :monsters(@room), since)
    :bounty => has_news(map, :monsters(@room), since) and map.band(@room) is none
    :parcel => map.floor(@room) is some(floor) and floor.things.has(:parcel(@room))
  }
}

fn has_news(map: Chart, subject: Subject, since: Int) -> Bool {
  map.sightings.get(subject) is some(sighting) and sighting.when.day >= since
}

// Every job that has been posted this season, oldest first.
pub type Board { pub readonly jobs: List<Job> = [] }
  // No job is posted twice, or done without being accepted.
  claim every nth, job in @jobs {
    every earlier in 0..nth {
      @jobs[earlier].kind != job.kind or @jobs[earlier].room != job.room
    }
  }

  claim every job in @jobs { job.accepted_on is not none or not job.is_done }

// What the season's jobs have come to: one fee for each that's done, less each other deposit.
pub spec fn Board.balance(self) -> Int { @jobs.sum(job => job.balance()) }

spec fn Job.balance(self) -> Int {
  if @is_done { @fee() } else if @accepted_on is not none { -@deposit() } else { 0 }
}

pub fn Board.new() -> Board {
  claim result.jobs.size == 0

  Board {}
}

// Whether the board has gained just the job that the map calls for on this morning, if any.
pub spec fn Board.has_posted(self, earlier: Board, map: Chart, day: Int) -> Bool {
  kind: Kind = match day.floor_mod(3) {
    0 => :survey
    1 => :bounty
    else => :parcel
  }

  if 6 <= day <= 20 and any room in grid.rooms { earlier.fits(kind, room, map) } {
    @jobs.last() is some(job)
      and @jobs == earlier.jobs + [job]
      and job == Job { kind, room: job.room, last_day: min(day + 2, 20) }
      and earlier.is_best(kind, job.room, map)
  } else {
    @jobs == earlier.jobs
  }
}

spec fn Board.fits(self, kind: Kind, room: Spot, map: Chart) -> Bool {
  (if kind == :bounty { map.band(room) is not none } else { map.sightings.has(:floor(room)) })
    and map.band(room)?.beast != :wyrm
    and every job in @jobs { job.kind != kind or job.room != room }
}

spec fn Board.is_best(self, kind: Kind, room: Spot, map: Chart) -> Bool {
  grid.rooms.has(room) and @fits(kind, room, map) and every other in grid.rooms {
    if @fits(kind, other, map) { not outranks(kind, other, room, map) }
  }
}

spec fn outranks(kind: Kind, room: Spot, other: Spot, map: Chart) -> Bool {
  day = map.sightings.get(:floor(room))?.when.day else 0
  other_day = map.sightings.get(:floor(other))?.when.day else 0
  if kind == :survey and day != other_day { return day < other_day }
  room.level > other.level or (room.level == other.level and room.column < other.column)
}

// Posts the morning's job, if there's a room that fits.
pub fn Board.post(edit self, map: Chart, day: Int) {
  claim @has_posted(old self, map, day) and @balance() == (old self).balance()

  if day < first_posting_day or day > season_days { return }
  kind = Kind.all[(day - first_posting_day) % Kind.all.size]
  room = @choose_room(kind, map) else return
  @jobs.push(Job { kind, room, last_day: min(day + days_open - 1, season_days) })
}

fn Board.choose_room(self, kind: Kind, map: Chart) -> Spot? {
  claim if result is some(room) {
    @is_best(kind, room, map)
  } else {
    every room in grid.rooms { not @fits(kind, room, map) }
  }

  grid.rooms.filter(room => @may_post(kind, room, map)).min_by(room => {
    seen_on = if kind == :survey { map.sightings[:floor(room)].when.day } else { 0 }
    (seen_on, -room.level, room.column)
  })
}

fn Board.may_post(self, kind: Kind, room: Spot, map: Chart) -> Bool {
  claim result == @fits(kind, room, map)

  is_shown = match kind {
    :survey | :parcel => map.has(:floor(room))
    :bounty => map.band(room) is not none
  }

  is_shown
    and map.band(room)?.beast != :wyrm
    and not @jobs.any(job => job.kind == kind and job.room == room)
}

pub fn Board.open_jobs(self, day: Int) -> List<Job> { @jobs.filter(job => job.is_open(day)) }

// The position of the job of this kind that's open. Each closes before the next is posted.
pub fn Board.find_open(self, kind: Kind, day: Int) -> Size? {
  claim if result is some(nth) {
    @jobs.get(nth) is some(job) and job.kind == kind and not job.is_done and day <= job.last_day
  } else {
    every job in @jobs { job.kind != kind or job.is_done or day > job.last_day }
  }

  @jobs.find_where(job => job.kind == kind and job.is_open(day))
}

pub fn Board.accept(edit self, nth: Size, day: Int) {
  proved require nth < @jobs.size and @jobs[nth].accepted_on is none
  claim @jobs.size == old @jobs.size
  claim every other, was in old @jobs {
    @jobs[other] == if other == nth { Job { ..was, accepted_on: day } } else { was }
  }

  claim @balance() == (old self).balance() - (old @jobs)[nth].deposit()

  @jobs[nth].accepted_on = day
}

// Whether just the jobs that the map shows to be done have been marked so.
pub spec fn Board.has_settled(self, earlier: Board, map: Chart, day: Int) -> Bool {
  @jobs.size == earlier.jobs.size and every nth, was in earlier.jobs {
    @jobs[nth] == Job { ..was, is_done: was.is_done or was.is_due(map, day) }
  }
}

// Takes the jobs that the map shows to be done off the board, and returns them to be paid.
pub fn Board.settle(edit self, map: Chart, day: Int) -> List<Job> {
  claim @has_settled(old self, map, day)
  claim result.sum(job => job.fee() + job.deposit()) == @balance() - (old self).balance()

  earned = @jobs.filter(job => job.is_earned(map, day))
  for edit job in @jobs {
    if job.is_earned(map, day) { job.is_done = true }
  }

  earned
}

// The jobs that ran out last night.
pub fn Board.newly_lapsed(self, day: Int) -> List<Job> {
  @jobs.filter(job => job.has_lapsed(day) and not job.has_lapsed(day - 1))
}

// Whether the job of delivering a parcel to this room has lapsed.
pub fn Board.is_parcel_late(self, room: Spot, day: Int) -> Bool {
  @jobs.any(job => job.kind == :parcel and job.room == room and job.has_lapsed(day))
}
