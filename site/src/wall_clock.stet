// The device's own date and time, to the minute.
import locale
import time { Date }
import ./rules/clock { Minute }

pub data WallTime { date: Date, minute: Minute }

pub var shown = now()

pub fn now() -> WallTime {
  moment = Clock.now()
  local = moment + (locale.utc_offset(moment) else 0s)
  of_day = time.time_of_day(local)
  WallTime { date: time.date(local), minute: Int(of_day.hour) * 60 + of_day.minute }
}

pub fn refresh() {
  latest = now()
  if latest != @shown { @shown = latest }
}

task keep_time {
  loop {
    await sleep(1s)
    refresh()
  }
}
