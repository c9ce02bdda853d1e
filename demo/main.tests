import system { FakeEnv, FakeLog, FakeStdout }

fn run(arguments: List<Text>) -> (u8, Text) {
  var stdout = FakeStdout.new()
  code = with Env = FakeEnv { arguments, trusts_arguments: true },
      Console = edit stdout,
      Log = FakeLog.new() {
    main()
  }

  (code, stdout.out.utf8_lossy())
}

test "tamping harder chokes a small puck" {
  (code, output) = run(["--width", "40", "--height", "16", "--grind", "4"])
  rows = output.lines().map(line => line.words().list())
  expect code == 0
  expect rows[1][0] == "30%" and rows[1][3] == "1"
  expect rows[6][0] == "1%" and rows[6][3] == "0" and rows[6][4] == "0.0%"
}

test "the table ends with the throat and a typical fine's depth, or a dash for none" {
  (_, output) = run(["--width", "40", "--height", "16", "--grind", "14"])
  rows = output.lines().map(line => line.words().list())
  expect rows[0].last_items(3) == ["throat", "fine", "depth"]
  expect rows[1][5..] == ["3.00", "2"]
  expect rows[2][5..] == ["1.83", "-"]
  expect rows[6][5..] == ["-", "-"]
}

test "the picture tells wet pores from dry ones" {
  grid = pores.Grid.of(Shape(4, 1, 3), (x, _, z) => x == 0 or (x == 2 and z == 2))
  expect cross_section(pores.label(grid)) == "\n|#   |\n|# o |"
}

test "a puck with no height is refused" { expect run(["--height", "0"]) == (1, "") }
