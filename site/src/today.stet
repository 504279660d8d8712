// The date on the player's own device.
import time { Date }
import ./cakes { CakeDay }

pub var date = read_date()

// It's none before the first day that has a cake.
pub live day = CakeDay.of(@date)

fn read_date() -> Date { time.date(Clock.now() + 1m * Window.utc_offset_minutes()) }

// `date` can be a few seconds behind, so call this first wherever midnight matters.
pub fn refresh() { @date = read_date() }

// One long sleep until midnight would miss a device that dozes, or has its clock or zone changed.
task follow_clock {
  loop {
    await sleep(20s)
    refresh()
  }
}
