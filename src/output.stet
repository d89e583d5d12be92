// All that the command prints goes through here, so that lost output always has one exit code.
import io

const buffer_size = 65_536

// Calls `fill` with a function that adds to standard output, and returns the exit code. This has a
// buffer of its own because io.with_stdout ends the program with 141 if a pipe's reader has gone.
pub fn write(fill: fn(fn([u8]) fails io.Error) fails io.Error) -> u8 {
  var buffer = List<u8>()
  {
    fill(piece => {
      buffer.extend(piece)
      if buffer.size >= buffer_size {
        io.write_stdout(buffer)
        buffer.clear()
      }
    })

    io.write_stdout(buffer)
  } catch e {
    return io.report(3, "validator: the output is incomplete: {e}")
  }

  0
}
