// Lets a script in test/ fail on a wrong answer, as a script can't use `expect`.

pub data WrongAnswer { what: Text }

pub fn check(is_right: Bool, what: Str) {
  if not is_right { fail WrongAnswer { what } }
}
