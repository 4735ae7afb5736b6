// Hears from the kernel when a process ends, though it isn't our child, and asks what else /proc
// doesn't show. exits.c answers the port, with a pidfd for each process. A pidfd goes on naming
// that process even if its pid is reused.
import glue

pub port Exits {
  // Returns an id that's good until it's forgotten, or none if that process isn't running.
  follow(pid: Int) -> Int? fails glue.LibraryError

  // Waits until a followed process ends, for at most `longest`. Returns the ids of all those that
  // have ended since the last call, in the order of their ends.
  wait(longest: Duration) within forever -> ok(List<Int>) | failed(glue.LibraryError)

  // The status of an ended process, as waitpid would give it. The kernel has it from Linux 6.15,
  // and only once the process's parent has reaped it.
  wait_status(id: Int) readonly -> Int?

  // A number that no other process has until the machine restarts. The kernel gives one from Linux
  // 6.9, even if it hides the process in /proc.
  serial(id: Int) readonly -> Int?

  forget(id: Int)

  // The processor time that the kernel holds against a process's limit, and ends it by. It charges
  // each whole tick to whoever is running just then, so this can be far from the time in /proc.
  counted_cpu(pid: Int) readonly -> Duration?
}
