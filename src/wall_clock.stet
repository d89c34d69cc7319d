// Turns moments into dates, in one time zone.
import time
import tzdata
import zone { Zone }

pub type WallClock { zone: Zone, pub readonly now: Moment, pub readonly today: time.Date }

pub fn WallClock.new(time_zone: Str, now: Moment) -> WallClock {
  claim result.now == now

  loaded = tzdata.load(time_zone) else panic("a time zone is checked before it's saved")
  WallClock { today: loaded.to_local(now).date, zone: loaded, now }
}

pub fn WallClock.date_of(self, moment: Moment) -> time.Date { @zone.to_local(moment).date }

// The last moment of this day, or now if it isn't over.
pub fn WallClock.latest_on(self, day: time.Date) -> Moment {
  claim result <= @now and if day >= @today { result == @now }

  if day >= @today { return @now }
  next_day = day.plus_days(1) else panic("today is later")
  min(@now, @zone.start_of_day(next_day) - 1ms)
}

pub fn WallClock.hour(self) -> Int { @zone.to_local(@now).time.hour }
