// The student's place in the walk, and what becomes of it when the walk changes.
import ./walk { Step, Walk }

pub type Bookmark {
  pub readonly step: Size,
  // Whether she took the walk to its end. Being on the last step isn't enough, since another
  // threshold can make any step the last.
  pub readonly is_finished: Bool,
}

// Being put on a step doesn't finish the walk, even if it's the last.
pub fn Bookmark.put_on(step: Size) -> Bookmark { Bookmark { step, is_finished: false } }

// Stepping or playing to the last step does.
pub fn Bookmark.stepped_to(step: Size, walk: Walk) -> Bookmark {
  Bookmark { step, is_finished: step == walk.steps.size - 1 }
}

fn Bookmark.finished(walk: Walk) -> Bookmark { Bookmark.stepped_to(walk.steps.size - 1, walk) }

// An unfinished walk stays on the square that was `shown`, so that its decision is seen to change.
pub fn Bookmark.for_other_threshold(self, walk: Walk, shown: Step) -> Bookmark {
  if @is_finished { Bookmark.finished(walk) } else { Bookmark.put_on(walk.counterpart_of(shown)) }
}

pub fn Bookmark.for_other_star(self, walk: Walk) -> Bookmark {
  if @is_finished { Bookmark.finished(walk) } else { Bookmark.put_on(0) }
}
