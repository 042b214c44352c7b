// What the scripts in this folder share. It has no `main`, so it isn't run as one of them.

pub fn check(condition: Bool, what: Str) {
  if not condition { panic("expected that {what}") }
}
