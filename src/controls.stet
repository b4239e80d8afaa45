// Reads the leader's commands from standard input, and answers each on standard output.
import io
import tasks
import ./command { max_line_bytes }
import ./instruction
import ./rounds { Shared }

// This much of a line shows that it's too long, even if the last byte is taken for a CR LF's.
const max_kept_bytes = max_line_bytes + 2

type Controls { line: List<u8> = [], has_lost_an_answer: Bool = false }

// Runs until the input ends, or it's canceled.
pub fn serve() {
  var controls = Controls {}
  controls.read_to_end() catch e {
    if not tasks.is_canceled() {
      Log.line("the leader's commands can't be read any more: {e}")
    }
  }
}

// A failure drops the line that it cuts short, which might name the wrong child.
fn Controls.read_to_end(edit self) fails io.Error {
  while io.read_stdin_chunk() is some(chunk) {
    for byte in chunk {
      if byte == '\n' {
        if @line.ends_with("\r") { @line.pop() }
        @obey_line()
        if not tasks.yield_now() { return }
      } else if @line.size < max_kept_bytes {
        @line.push(byte)
      }
    }

    if not tasks.yield_now() { return }
  }

  @obey_line()
}

// The commands still work if nobody is left to hear the answers.
fn Controls.obey_line(edit self) {
  answer = answer_to(replace(edit @line, [])) else return
  io.write_stdout("{answer}\n") catch e {
    if not tasks.is_canceled() and not replace(edit @has_lost_an_answer, true) {
      Log.line("the leader's commands can't be answered: {e}")
    }
  }
}

// Returns none for a blank line.
fn answer_to(line: [u8]) -> Text? {
  answer = Shared.obey(try instruction.parse(line)) catch refusal {
    return "sorry: {instruction.explain(refusal)}"
  }

  if answer is some(text) { "ok: {text}" } else { "ok" }
}
