// How interpreters learn that a session has changed, and how much notice that gives them.
import ./span { Minute, Minutes }

pub type News =
  | told(Minute)         // They heard at this time.
  | held(ended: Minute)  // It's how the session really went, so it may alter time that has passed.

// Returns when the news counts as told, which is how a release is compared with a pull-out.
pub fn News.when_told(self) -> Minute {
  claim self == :told(result) or self == :held(result)

  match self {
    :told(minute) | :held(minute) => minute
  }
}

// There's no notice of a time that has passed, and the record of how a session was held gives none
// of anything.
pub fn News.notice_of(self, due: Minute) -> Minutes {
  match self {
    :told(told) => max(0, due - told)
    :held(_) => 0
  }
}
