// The time that every countdown on the page is drawn from.
import ../rules/turns { Time }

pub var now = current_second()

fn current_second() -> Time { Clock.now().ms() / 1000 }

// A browser slows the timers of a hidden tab, so anything that's recorded reads the clock afresh.
pub fn refresh() -> Time {
  @now = current_second()
  @now
}

task tick {
  loop {
    await sleep(Duration.from_ms(1000 - Clock.now().ms() % 1000))
    _ = refresh()
  }
}
