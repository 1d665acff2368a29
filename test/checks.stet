// How the scripts in this folder fail.

pub data Mismatch { what: Text }

Mismatch is Shown {
  fn text(self) -> Text { @what }
}

pub fn check(is_right: Bool, what: Str) {
  if not is_right { fail Mismatch { what } }
}
