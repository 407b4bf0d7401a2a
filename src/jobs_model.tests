// Plays whole seasons with jobs, and keeps a board of its own by the rules' words.
import random
import ./chart { Chart, Subject }
import ./game { Game, altered, any_plan, real_dungeon }
import ./gear { Thing }
import ./grid { Spot }
import ./jobs { Job, Kind }
import ./sketches { Seed, at }

fn day_of(map: Chart, subject: Subject) -> Int { map.sightings.get(subject)?.when.day else 0 }

fn job_due(map: Chart, day: Int, earlier: [Job]) -> Job? {
  if day is not 6..=20 { return none }
  kind = [Kind.survey, Kind.bounty, Kind.parcel][day % 3]
  var best: Spot? = none
  for level in reverse 1..=6 {
    for letter in ["A", "B", "C", "D", "E"] {
      room = at("{letter}{level}")
      if map.band(room)?.beast == :wyrm { continue }
      if earlier.any(job => (job.kind, job.room) == (kind, room)) { continue }
      if (if kind == :bounty { map.band(room) is none } else { map.floor(room) is none }) {
        continue
      }

      rival = best else room
      is_staler = kind == :survey and day_of(map, :floor(room)) < day_of(map, :floor(rival))
      if best is none or is_staler { best = room }
    }
  }

  Job { kind, room: try best, last_day: if day >= 18 { 20 } else { day + 2 } }
}

fn deposit_on(job: Job) -> Int { [2, 4, 3][Int(job.kind)] * job.room.level }

fn shows_done(map: Chart, job: Job, since: Int) -> Bool {
  has_looked = day_of(map, :monsters(job.room)) >= since
  match job.kind {
    :survey => has_looked and day_of(map, :floor(job.room)) >= since
    :bounty => has_looked and map.band(job.room) is none
    :parcel => (map.floor(job.room)?.things else []).has(:parcel(job.room))
  }
}

// Each accepted parcel job has one parcel. It has gone back only if it's late, and is on the shelf
// only if it isn't.
fn Game.check_parcels(self, posted: [Job]) {
  taken = posted.filter(job => job.kind == :parcel and job.accepted_on is not none)
  parcels = real_dungeon(self).ledger.items.filter(item => item.thing is :parcel(_))
  expect parcels.map(item => item.thing) == taken.map(job => Thing.parcel(job.room))
  for nth, job in taken {
    expect match parcels[nth].place {
      :shelf => @day <= job.last_day and not job.is_done
      :sent_back => @day > job.last_day and not job.is_done
      :floor(room) => room == job.room or not job.is_done
      else => false
    }
  }
}

// Accepts jobs and sends parties after them by chance. Returns the season's jobs.
fn work_for_a_season(seed: Int) -> List<Job> {
  var shop = altered(Game(seed), gold: 10_000), rng = random.new(seed), posted = List<Job>()
  for day in 1..=20 {
    var plan = any_plan(shop, edit rng)
    shop.buy(shop.shortfall(plan.kit))
    var purse = shop.gold
    for edit job in posted {
      if day > job.last_day or job.is_done or rng.chance(0.4) { continue }
      plan.orders.route.insert(0, job.room)
      if job.accepted_on is not none { continue }
      job.accepted_on = day
      purse -= deposit_on(job)
      expect shop.accept(job.kind) == job
    }

    shop.send(plan) catch _ {}
    if shop.reports.last() is some(report)
        and report.day == day
        and report.account is some(account) {
      var done = List<(Kind, Spot)>()
      for edit job in posted {
        since = job.accepted_on else continue
        if day > job.last_day or job.is_done or not shows_done(shop.map, job, since) { continue }
        job.is_done = true
        purse += 6 * deposit_on(job)
        done.push((job.kind, job.room))
      }

      purse += account.earnings.share
      expect account.earnings.jobs_done.map(job => (job.kind, job.room)) == done
    }

    shop.end_day()
    if job_due(shop.map, day + 1, posted) is some(job) { posted.push(job) }
    expect shop.board.jobs == posted and shop.gold == purse
    shop.check_parcels(posted)
  }

  posted
}

test "jobs are posted, paid and lapse by the rules, and each parcel is accounted for" (seed: Seed) {
  set_time_limit(120s)
  _ = work_for_a_season(seed)
}

test "those seasons finish some jobs of each kind, and let others lapse" {
  set_time_limit(120s)
  taken = List
    .filled_by(10, seed => work_for_a_season(seed))
    .flat_map(posted => posted.filter(job => job.accepted_on is not none))
  expect Set.of(taken.map(job => (job.kind, job.is_done))).size == 6
}
