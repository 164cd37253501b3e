// How the scripts in this folder fail. It has no main, so it isn't run as one.

pub fn check(holds: Bool, what: Str) {
  if not holds { panic("wrong: {what}") }
}

pub fn check_figures<T: Equal + Shown>(found: T, documented: T) {
  check(found == documented, "the docs say {documented}, but it's {found}")
}
