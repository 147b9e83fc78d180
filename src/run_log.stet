// The log of a survey's runs. `Log.line` blocks every task while standard error isn't being read,
// and so would keep the runs waiting.
import exec
import net

pub port RunLog {
  // Only the caller waits for a slow reader. A line that can't be written at all is dropped.
  line(text: LogLine) within forever -> done
}

// Without a stream, it makes do with `Log.line`.
pub type ErrorStream { stream: net.ConnId? = none }

default RunLog = ErrorStream {}

pub fn ErrorStream.open() -> ErrorStream {
  :ok(stream) = Exec.standard_stream(:error) else return ErrorStream {}
  ErrorStream { stream }
}

pub ErrorStream is RunLog {
  fn line(self, text: LogLine) -> RunLog.line {
    if @stream is some(stream) {
      // A run that's in the record is still logged if a signal has just come.
      _ = as_cleanup(() => Net.write(stream, "{text}\n"))
    } else {
      Log.line(text)
    }

    :done
  }
}
