// How far through the voyage the instructor has stepped.
import ../rules/replay
import ../rules/voyage { Call }

const swing_ms = 1000.0

pub helper player(calls: [Call]) {
  pub var port = 0
  pub var done = 0
  pub var is_playing = false

  // How far the crane is through the latest lift, from 0 to 1.
  pub var progress = 1.0

  pub live call = calls[@port]
  pub live lifts = replay.lifts(@call)
  pub live latest = @lifts[..@done].last()
  pub live is_at_start = @port == 0 and @done == 0
  pub live is_at_end = @port == calls.size - 1 and @done == @lifts.size

  pub live extra_lifts =
    calls[..@port].sum(it => it.extra_lifts()) + @lifts[..@done].count(it => it.is_extra())

  pub fn go_to(port: Int, done: Int) {
    swing.stop()
    (@port, @done, @progress, @is_playing) = (port, done, 1.0, false)
  }

  pub fn back() {
    if @done > 0 {
      go_to(@port, @done - 1)
    } else if @port > 0 {
      go_to(@port - 1, replay.lifts(calls[@port - 1]).size)
    }
  }

  pub fn forward() {
    @is_playing = false
    advance()
  }

  pub fn play_or_pause() {
    if @is_at_end { go_to(0, 0) }
    @is_playing = not @is_playing
  }

  fn advance() {
    if @done < @lifts.size {
      @done += 1
      swing()
    } else if not @is_at_end {
      (@port, @done) = (@port + 1, 0)
    }
  }

  action swing() {
    restart if running

    if Window.matches_media("(prefers-reduced-motion: reduce)") { return }
    @progress = 0.0
    start = await Window.next_frame()
    while @progress < 1.0 {
      now = await Window.next_frame()
      @progress = min((now - start) / swing_ms, 1.0)
    }
  }

  task play {
    run while @is_playing

    loop {
      advance()
      if @is_at_end { break }
      await sleep(1400ms)
    }

    @is_playing = false
  }
}
