// For the scripts and benchmarks, which can't use `expect`.

pub fn verify(what: Str, holds: Bool) {
  if not holds { panic("wrong {what}") }
}
