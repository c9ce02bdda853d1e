import system { FakeEnv, FakeLog, FakeStdout }

fn run(arguments: List<Text>) -> (u8, Text) {
  var stdout = FakeStdout.new()
  code = with Env = FakeEnv { arguments, trusts_arguments: true },
      Console = edit stdout,
      Log = FakeLog.new() {
    main()
  }

  (code, stdout.out.utf8_lossy())
}

test "tamping harder chokes a small puck" {
  (code, output) = run(["--width", "40", "--height", "16", "--grind", "4"])
  rows = output.lines().map(line => line.words().list())
  expect code == 0
  expect rows[1][0] == "30%" and rows[1][3] == "1"
  expect rows[6][0] == "1%" and rows[6][3] == "0" and rows[6][4] == "0.0%"
}

test "the picture tells wet pores from dry ones" {
  grid = pores.Grid.of(Shape(4, 1, 3), (x, _, z) => x == 0 or (x == 2 and z == 2))
  expect cross_section(pores.label(grid)) == "\n|#   |\n|# o |"
}

test "a puck with no height is refused" { expect run(["--height", "0"]) == (1, "") }
