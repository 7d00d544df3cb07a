// How far the preview has been opened.
import ./rules/folding
import ./studio

const step_milliseconds = 900.0

var position = 0.0

pub live last_step = folding.last_step(studio.sheet.fold)

// A new fold may have fewer steps than the one that was being shown.
pub live progress = min(@position, F64(@last_step))
pub live nearest_step = @progress.round().to_int_clamped(0, @last_step)

pub fn go_to(step: Int) { visit([step]) }

// Closes the flyer, and opens it one step at a time until the whole inside shows.
pub fn play() {
  @position = 0.0
  visit(List.filled_by(@last_step, step => step))
}

pub fn pull(steps: F64) {
  visit.stop()
  @position = (@progress + steps).clamp(0.0, F64(@last_step))
}

action visit(steps: List<Int>) {
  restart if running

  for step in steps {
    if not Window.matches_media("(prefers-reduced-motion: reduce)") { await glide_to(F64(step)) }
    @position = F64(step)
    await sleep(600ms)
  }
}

fn glide_to(target: F64) {
  from = @progress
  duration = step_milliseconds * (target - from).abs().sqrt()
  start = await Window.next_frame()
  loop {
    elapsed = (await Window.next_frame()) - start
    if elapsed >= duration { return }
    share = elapsed / duration
    @position = from + (target - from) * share * share * (3.0 - 2.0 * share)
  }
}
