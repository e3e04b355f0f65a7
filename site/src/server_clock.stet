// The server's time, which runs on when the signal goes. A device's clock may be wrong, so it's
// only used to count from the last time that was heard.

data Reading { on_server: Moment, on_device: Moment }

// This outlasts a screen, since Back can open one with a result that's minutes old.
var last_reading: Reading? = none

// `heard` is the time in the newest result of a query.
pub helper server_clock(heard: Moment) {
  var estimate: Moment? = none
  pub live now = max(heard, @estimate else heard)

  task keep_time {
    restart on heard

    reading = match @last_reading {
      some(last) if @estimate is none and heard <= last.on_server => last
      else => Reading { on_server: heard, on_device: Clock.now() }
    }

    @last_reading = reading
    loop {
      @estimate = reading.on_server + (Clock.now() - reading.on_device)
      await sleep(1s)
    }
  }
}
