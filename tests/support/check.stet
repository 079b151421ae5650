// The programs that test/ and slow/ build use this in place of `expect`, which is only for tests.

pub fn check(is_right: Bool, what: Str) {
  if not is_right { panic("wrong: {what}") }
}
