// The reason that a command won't do what it was asked, in words for the user.
pub data Refusal { message: Text }

pub fn of_file(name: Str, problem: Str) -> Refusal { Refusal { message: "{name}: {problem}" } }
