import system { FakeLog, FakeStdout }

test "the show has one reset, and pan never jumps" {
  var stdout = FakeStdout.new()
  code = with Console = edit stdout, Log = FakeLog.new() { main() }
  expect code == 0
  output = stdout.out.utf8_lossy()
  expect output.lines().filter(line => line.contains("command")) == ["  3.911 s  command: reset"]
  expect output.count("pan 32768") == 1
  expect output.count("pan ") == 1 + output.count("pan 4863") + output.count("pan 4864")
  expect output.contains("13.613 s  intensity 0, pan 4864")
}

test "the lamp fades out when the cable is pulled, and fades in when it's plugged back" {
  var stdout = FakeStdout.new()
  _ = with Console = edit stdout, Log = FakeLog.new() { main() }
  output = stdout.out.utf8_lossy()
  rest = output.cut_text("Someone trips over the cable.").1 else panic("the show has this scene")
  intensities =
    rest.lines().filter_map(line => (try line.cut_text("intensity ").1).cut(',').0.to_int())

  // A fade is printed at its first change, every 50 ms after that, and at its end.
  expect intensities == [250, 225, 199, 174, 148, 123, 97, 72, 46, 21, 0, 1, 33, 65, 97, 128]
}

test "the light is at home before the desk comes up" {
  var stdout = FakeStdout.new()
  _ = with Console = edit stdout, Log = FakeLog.new() { main() }
  expect stdout.out.utf8_lossy().lines()[0] == "  0.000 s  intensity 0, pan 32768"
}

test "the log says once that the signal went, even if the same call brings it back" {
  // The fixture's last channel comes 5.635 ms into a frame.
  pause = each(2.244375s, 3s)
  var stdout = FakeStdout.new()
  with Console = edit stdout {
    var light = Light.new()
    light.watch("A frame.", desk.frame(look(255, 0)[..104]))
    light.handle(:tick, pause)
    light.watch("Another.", desk.frame(look(255, 0)))
  }

  expect stdout.out.utf8_lossy().count("signal gone") == 1
}

fn Light.expect_to_be_current(self) {
  expect @outputs == "intensity {@receiver.level(0)}, pan {@receiver.level(1)}"
}

test "the light always shows the receiver's levels" (cues: List<(u8, u16, u8)>) {
  with Console = FakeStdout.new() {
    var light = Light.new()
    light.expect_to_be_current()
    for (intensity, pan, pause) in cues {
      light.watch("A cue.", desk.frame(look(intensity, pan)))
      light.expect_to_be_current()
      light.handle(:tick, Int(pause) * 20ms)
      light.expect_to_be_current()
    }
  }
}
