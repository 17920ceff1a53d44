// How rebook names a trouble on standard error, whether or not it then goes on.
import system

// The request was wrong, or can't be granted.
pub data Refusal { message: Text }

pub fn no_such_change(id: Str) -> Refusal { Refusal { message: "there's no change called {id}" } }

pub fn print(message: Str) { Log.line("rebook: {system.unquoted_line(message)}") }
