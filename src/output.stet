// Every way that a command prints. A command keeps to one kind of standard output, since a short
// answer goes around the buffer that a long one fills:
// - An answer of a few lines uses `print_short`. If the pipe is closed, that's an error.
// - One that may be long uses `print_long`. If the pipe is closed, the program ends quietly.
// - `buffer_line` is only for code that can't fail, and has to be followed by `print_long`.
//
// The claims on main's `run` check that no command can succeed after losing some of its output.
import io

pub fn print_short(text: Str) { io.write_stdout(text) }

// Passes `fill` a function that prints one piece. It fails if any buffered output was lost, and
// prints nothing after the loss.
pub fn print_long<E>(fill: fn(fn([u8]) fails io.Error) fails E | io.Error) { io.with_stdout(fill) }

// Buffers one line of a long answer. Only the `print_long` that follows tells if it was lost.
pub fn buffer_line(line: Str) { Console.print(line) }

// Prints one line on standard error.
pub fn complain(message: LogLine) { Log.line("tracestore: {message}") }
