// What the commands' reports share.
import io
import system

// The exit codes.
pub const failed = 1
pub const refused = 2
pub const not_switched = 3
pub const left_behind = 4
pub const not_running = 5
pub const output_lost = 101

pub fn report_failure(is_refusal: Bool, reason: LogLine) -> u8 {
  io.report(if is_refusal { refused } else { failed }, "relocate: {reason}")
}

// A file's name can't break the line, and isn't quoted or cut short.
pub fn print_escaped(line: Str) { Console.line(system.unquoted_line(line)) }
