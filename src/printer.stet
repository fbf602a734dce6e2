// Prints from a task of its own, so that a paused terminal or a full pipe can't stop the score.
import io
import queue
import tasks

// Never waits. Returns false if earlier texts are still waiting, so try again later.
pub type Print = fn(Str) -> Bool

pub fn with_printer(work: fn(Print)) {
  queue.Queue<Text>.new(16).with_handle(texts => {
    _ = tasks.all(
      () => {
        work(text => queue.try_put(texts, copy text))
        queue.close(texts)
      },
      () => {
        var is_failing = false
        while queue.pop(texts) is :ok(text) { is_failing = not write(text, is_failing) }
      },
    )
  })
}

fn write(text: Str, is_failing: Bool) -> Bool {
  io.write_stdout(text) catch e {
    if not is_failing {
      io.print_error("clubscore: can't print, but is still publishing: {e}")
    }

    return false
  }

  true
}
