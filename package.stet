stet 55 sha384:26ddffcae810c9e652173bd82c143449b901fbec22662ef3d37be99e9c436ea6b13803723d2f2c6d0cbd96cded67af8a

// All that this program may access. If its code needs more, stet check says what to add.
limits src/main.stet
  may read /proc, /dev/pts
  may edit $--out
  only src/account_file, src/journal, src/outbox, src/probe may use files

  // The runtime's own writes can wait for their reader forever, even under a time limit. src/main
  // only uses them to report on the command line, and src/outbox only if there's no --out.
  only src/main, src/outbox may use Stdout, Console
  only src/main may use Stderr, Log except LogLine
  nobody may use Exec, Net
  only src/ may use LogLine

// The sandbox for libraries has no pidfd_open.
foreign src/exits trusted

// It writes to the program's own streams, from threads that have to end with the program.
foreign src/streams trusted
