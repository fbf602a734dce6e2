// Prints from tasks of its own, so that a paused terminal or a full pipe can't stop the score.
import exec { Exec }
import io
import net { Net }
import printf
import queue
import tasks

// News goes to standard output, and a complaint is one line on standard error.
pub type Message = news(Str) | complaint(Str)

// Never waits. Returns false if earlier messages are still waiting, so try again later.
pub type Print = fn(Message) -> Bool

pub fn with_printer(work: fn(Print)) {
  queue.Queue<Text>.new(16).with_handle(texts => {
    queue.Queue<Text>.new(16).with_handle(complaints => {
      _ = tasks.all(
        () => {
          work(message => match message {
            :news(text) => queue.try_put(texts, copy text)
            :complaint(line) => queue.try_put(complaints, copy line)
          })

          queue.close(texts)
        },
        () => {
          var is_failing = false
          while queue.pop(texts) is :ok(text) {
            failure = write(text)
            if failure is some(e) and not is_failing {
              _ = queue.try_put(complaints, "can't print, but is still publishing: {e}")
            }

            is_failing = failure is not none
          }

          queue.close(complaints)
        },
        () => {
          stream = Exec.standard_stream(:error)
          while queue.pop(complaints) is :ok(line) { complain(stream, line) }
        },
      )
    })
  })
}

fn write(text: Str) -> io.Error? {
  io.write_stdout(text) catch e { return e }
  none
}

// Where standard error can't be opened as a connection, it's better to block than to say nothing.
pub fn complain(stream: Exec.standard_stream, line: Str) {
  claim before io.print_error(_) { stream is :failed(_) }

  text = "clubscore: {printf.replace_control_chars(line)}"
  match stream {
    :ok(conn) => { _ = Net.write(conn, "{text}\n") }
    :failed(_) => io.print_error(text)
  }
}
