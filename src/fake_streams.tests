// Stands in for whoever reads standard output and standard error.
import sim
import ./streams { Stream, Streams }

pub shared type FakeStreams {
  pub output: Text = "",
  pub messages: List<Text> = [],
  pub stalled: List<Stream> = [],
}

pub FakeStreams is Streams {
  fn write(edit self, stream: Stream, bytes: [u8], longest: Duration) -> Streams.write {
    if @stalled.has(stream) {
      Sim.delay(longest.ms())
      return :failed(:canceled)
    }

    text = bytes.utf8() else panic("the program only writes text")
    match stream {
      :output => @output.add(text)
      :error => @messages.push(text.strip_suffix("\n") else panic("a message is a whole line"))
    }

    :ok
  }
}
