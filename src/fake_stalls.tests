// Holds the watcher up just before or just after it reads a file, as a lack of memory can.
import system { At }
import tasks

pub port Stalls {
  next_turn() -> Duration
}

// A read gives up after 30 seconds, so a longer stall goes on into the next turns.
const longest_turn = 14s

// Each read has two turns.
pub shared type FakeStalls {
  turns_left: Int? = none,
  length: Duration = 0s,
  pub has_begun: Bool = false,
}

pub fn FakeStalls.new() -> FakeStalls { FakeStalls {} }

pub fn FakeStalls.plan(edit self, turn: Int, length: Duration) {
  @turns_left = turn
  @length = length
}

pub FakeStalls is Stalls {
  fn next_turn(edit self) -> Duration {
    left = @turns_left else return 0s
    if left > 0 {
      @turns_left = left - 1
      return 0s
    }

    @has_begun = true
    piece = min(@length, longest_turn)
    @length -= piece
    piece
  }
}

fn take_turn() {
  length = Stalls.next_turn()
  if length > 0s { _ = tasks.sleep(length) }
}

pub data StallingFs {}

pub StallingFs is Fs {
  fn read(self, at: At, max_bytes: Int) -> Fs.read {
    take_turn()
    answer = Fs.read(at, max_bytes)
    take_turn()
    answer
  }

  forward begin,
    write,
    list,
    list_with_stat,
    stat_path,
    prefetch,
    mkdir,
    mkdir_above,
    rename,
    remove
}
