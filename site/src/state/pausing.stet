// Whether play is suspended.
import ./session

pub var is_paused = false

pub fn pause() { @is_paused = true }

pub fn resume() { @is_paused = false }

task pause_when_away {
  run while session.is_rallying

  loop {
    await Window.wait_for(["blur"])
    pause()
  }
}
