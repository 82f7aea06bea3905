// What's said under each slider.

// `invited` is the slider's crowd, and `playing` is the one that's in the match.
pub fn crowd_hint(invited: Int, playing: Int) -> Text {
  if invited == playing { "{(invited + 1) / 2} against {invited / 2}" } else { "Once play resumes" }
}

pub table sharpness_hint(percent: Int) -> Str {
  100     => "Perfect, to the centimetre"
  85..=99 => "Sharp as coral"
  55..=84 => "Give or take a stride"
  25..=54 => "Somewhere around here"
  else    => "Was there a match?"
}

pub table wishing_hint(percent: Int) -> Str {
  0       => "Honest to a fault"
  1..=39  => "A hopeful shuffle"
  40..=74 => "Surely I was further up"
  else    => "I was through on goal"
}
