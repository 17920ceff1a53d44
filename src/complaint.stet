// How rebook names a trouble on standard error, whether or not it then goes on.
import system

pub fn print(message: Str) { Log.line("rebook: {system.unquoted_line(message)}") }
