// Says when a parent or a session leader ended, compared with a dead process.
import ./gap { Dying }
import ./tracker { End, longest_delay }

// Two ends that are this close may be connected. It allows for a short, orderly shutdown.
pub const close_in_time = 3s

// How long the rest of a relative's threads may take to end, once one of them has.
const threads_lag = 1s

pub type Timing =
  | just_before
  | close(Sequence)  // They ended close together, but the relative isn't known to have gone first.
  | apart
  | unclear    // They may or may not have ended close together.
  | unwatched  // The same, since the watcher wasn't running for one of the ends.

pub type Sequence = perhaps_first | perhaps_while_dying | while_dying | just_after

pub fn is_long_before(first: End, second: End) -> Bool {
  second.earliest - first.noticed > close_in_time
}

// It's known to have ended before the process did, and before that was seen dying.
pub fn ended_first(relative: End, own: End, dying: Dying?) -> Bool {
  relative.order < own.order and not (dying is some(found) and found.seen_at <= relative.noticed)
}

// A child is signalled as the thread that started it ends, but the kernel only reports the end of
// the last thread. So an end that's seen just after this time may have begun before it.
fn may_have_begun_by(end: End, time: MonotonicTime) -> Bool {
  was_held_up = end.noticed - end.earliest > longest_delay
  (if was_held_up { end.earliest } else { end.noticed }) - time <= threads_lag
}

// The watcher was running for both ends.
pub fn seen(relative: End, has_threads: Bool, own: End, dying: Dying?) -> Timing {
  is_before = relative.order < own.order
  (first, second) = if is_before { (relative, own) } else { (own, relative) }
  if is_long_before(first, second) { return :apart }
  if second.noticed - first.earliest > close_in_time { return :unclear }
  if ended_first(relative, own, dying) { return :just_before }

  // The relative's end was noticed after the process was dying, or else after it was dead.
  since = if is_before and dying is some(found) { found.seen_at } else { own.noticed }
  if has_threads and may_have_begun_by(relative, since) { return :close(:perhaps_first) }
  if not is_before { return :close(:just_after) }
  :close(if since <= relative.earliest { :while_dying } else { :perhaps_while_dying })
}

// The watcher wasn't running for one of the ends.
pub fn across_break(relative: End, own: End) -> Timing {
  if is_long_before(relative, own) { :apart } else { :unwatched }
}
