// The ways that a command can fail. Each one holds the message for the user.
pub type Failure =
  | refused(Text)  // It doesn't make sense, so trying again won't help.
  | bad_setting(Text)
  | unfinished(Text)  // A server or the disk let it down. It's safe to try again.

pub table exit_code(failure: Failure) -> u8 {
  :refused(_)     => 1
  :bad_setting(_) => 2
  :unfinished(_)  => 3
}

pub fn Failure.message(self) -> Str {
  match self {
    :refused(message) | :bad_setting(message) | :unfinished(message) => message
  }
}
