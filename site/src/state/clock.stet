// The ways to move the clock.
import locale
import ./saved

// Playing takes this long to go through a whole season.
const season_ms = 30_000.0

pub live is_at_start = saved.pool.clock == saved.pool.season.first
pub live is_at_end = saved.pool.clock == (saved.pool.went_out else saved.pool.season.last)

pub fn go_to(minute: Int) {
  play.stop()
  saved.set_clock(minute)
}

pub fn pause() {
  play.stop()
  saved.save_shown_clock()
}

pub action play() {
  skip if running

  if @is_at_end { saved.show_clock(saved.pool.season.first) }
  var last_frame = await Window.next_frame()
  while not @is_at_end {
    now = await Window.next_frame()

    // A hidden tab gets no frames, and shouldn't jump ahead when it's shown again.
    share = min(now - last_frame, 250.0) / season_ms
    last_frame = now
    size = saved.pool.season.size()
    saved.show_clock(saved.pool.clock + (share * F64(size)).round().to_int_clamped(1, size))
  }

  saved.save_shown_clock()
}

// The minute that this device's own clock shows.
pub fn present() -> Int {
  now = Clock.now()
  (now + (locale.utc_offset(now) else panic("the device has a time zone"))).ms().floor_div(60_000)
}
