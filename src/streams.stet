// Writes to standard output or standard error, with a time limit that holds on any kind of stream.
// The runtime's limit doesn't hold on a terminal that it may not open again by name. So streams.c
// answers the port, and leaves each write to a thread that can wait as long as the reader does.
import system { FsError }

pub type Stream = output | error

pub port Streams {
  // Waits at most `longest` for the reader, and then fails with :canceled. A write that has begun
  // by then goes on by itself, so a reader that comes back gets all of it. One that's still behind
  // an earlier write is dropped.
  write(stream: Stream, bytes: [u8], longest: Duration) within forever -> ok | failed(FsError)
}
