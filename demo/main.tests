import system { FakeLog, FakeStdout }

test "the demo explains a bold italic, and lists what to ship" {
  var stdout = FakeStdout.new()
  code = with Console = edit stdout, Log = FakeLog.new() { main() }
  expect code == 0
  expect stdout.out.utf8_lossy() == """
    Outline is incompatible on style: wanted italic, has outline
    style: wanted italic, nearest italic; kept Italic, MediumItalic; dropped Light, Regular, Bold, Black
    weight: wanted 700, nearest 500; kept MediumItalic; dropped Italic
    chose MediumItalic

    ship: Regular, Bold, Italic, MediumItalic
    leave out: Light, Black, Outline
    targets with no face: 0

    """
}
