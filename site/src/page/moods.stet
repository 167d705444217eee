// What the page calls each mood.
import ../colony/mood { Mood }

// The first is for one moment, as in a tag, and the second is for time that was spent that way.
table wordings_of(mood: Mood) -> (Str, Str) {
  :led         => ("led by a newcomer", "led")
  :lost        => ("going by feel", "going by feel")
  :arguing     => ("arguing", "arguing")
  :discovering => ("found a way", "finding a way")
  :waiting     => ("waiting for help", "waiting for ants")
}

pub fn describe_moment(mood: Mood) -> Str { wordings_of(mood).0 }

pub fn describe_time(mood: Mood) -> Str { wordings_of(mood).1 }
