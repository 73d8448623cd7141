// Plays a collapse of `count` falls, one at a time. It waits while the tab is hidden.
import tab

pub helper playback(count: Size, starts_playing: Bool) {
  pub var fallen: Int = if starts_playing { 0 } else { count }
  pub var is_playing = starts_playing
  pub live is_over = not @is_playing and @fallen == count

  task topple {
    run while @is_playing and tab.visible

    // The forklift needs a moment to drive in.
    await sleep(1s)
    while @fallen < count {
      await sleep(900ms)
      @fallen += 1
    }

    await sleep(1500ms)
    @is_playing = false
  }

  pub fn replay() {
    @fallen = 0
    @is_playing = true
  }

  pub fn stop_at(falls: Int) {
    @is_playing = false
    @fallen = falls.clamp(0, count)
  }
}
