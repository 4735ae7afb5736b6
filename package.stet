stet 55 sha384:26ddffcae810c9e652173bd82c143449b901fbec22662ef3d37be99e9c436ea6b13803723d2f2c6d0cbd96cded67af8a

// All that this program may access. If its code needs more, stet check says what to add.
limits src/main.stet
  may read /proc, /dev/pts
  may edit $--out
  only src/outbox, src/probe may use files

  // A plain print or log line waits for its reader forever, so the watch goes through these two
  // modules, which set a time limit. src/main only uses them to report on the command line.
  only src/main, src/outbox may use Stdout, Console
  only src/main, src/messages may use Stderr, Log except LogLine
  only src/ may use LogLine

// The sandbox for libraries has no pidfd_open.
foreign src/exits trusted
