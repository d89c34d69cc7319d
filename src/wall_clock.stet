// Turns moments into dates, in one time zone.
import time
import tzdata
import zone { Zone }

pub type WallClock { zone: Zone, pub readonly now: Moment, pub readonly today: time.Date }

pub fn WallClock.new(time_zone: Str, now: Moment) -> WallClock {
  claim result.now == now

  loaded = tzdata.load(time_zone) else panic("a time zone is checked before it's saved")
  WallClock { today: loaded.to_local(now).date, zone: loaded, now }
}

pub fn WallClock.date_of(self, moment: Moment) -> time.Date { @zone.to_local(moment).date }
pub fn WallClock.hour(self) -> Int { @zone.to_local(@now).time.hour }
