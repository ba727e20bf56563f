// Says which is the strictest of the three tests that a word passes.
fn stop_of(word: Str) -> Text {
  match (has_any_stop(word), may_end_sentence(word), surely_ends_sentence(word)) {
    (false, false, false) => "none"
    (true, false, false) => "any"
    (true, true, false) => "may end"
    (true, true, true) => "surely ends"
    else => panic("each test should be stricter than the one before")
  }
}

test stop_of {
  ""       => "none"
  "want:"  => "none"
  "etc.,"  => "none"
  "it…"    => "none"
  "it..."  => "any"
  "it…."   => "any"
  "Mrs."   => "any"
  "(e.g."  => "any"
  "St.)"   => "any"
  "St."    => "may end"
  "P.M."   => "may end"
  "B."     => "may end"
  "b."     => "surely ends"
  "Dept."  => "surely ends"
  "now!”"  => "surely ends"
  "(why?)" => "surely ends"
}
