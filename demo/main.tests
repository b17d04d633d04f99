import system { FakeLog, FakeStdout }

test "the demo completes, orders and compares" {
  var stdout = FakeStdout.new()
  code = with Console = edit stdout, Log = FakeLog.new() { main() }
  expect code == 0
  expect stdout.out.utf8_lossy().trim_end() == """
    For a foreign film: audio=foreign subtitles=on screen=television
    In order:
      audio=native subtitles=off screen=television
      audio=native subtitles=on screen=phone
      audio=foreign subtitles=on screen=television
      audio=foreign subtitles=on screen=phone
    Comparing audio=native subtitles=off screen=television
         with audio=foreign subtitles=on screen=phone, in 100 tries:
      The first is better. From the second, improve:
        audio: foreign -> native
        screen: phone -> television
        subtitles: on -> off
    Comparing audio=native subtitles=off screen=television
         with audio=foreign subtitles=on screen=phone, in 2 tries:
      That's too few to tell.
    Comparing audio=native subtitles=on screen=phone
         with audio=foreign subtitles=on screen=television, in 100 tries:
      The tables don't prefer either.
    """
}
