import system { FakeEnv, FakeLog, FakeStdout }

fn run(arguments: List<Text>) -> (u8, Text) {
  var stdout = FakeStdout.new()
  code = with Env = FakeEnv { arguments, trusts_arguments: true },
      Console = edit stdout,
      Log = FakeLog.new() {
    main()
  }

  (code, stdout.out.utf8_lossy())
}

// The output's lines, with the table's sixth column cut out.
fn without_throats(output: Str) -> List<Text> {
  lines = output.lines()
  lines[..7].map(line => "{line[..65]}{line[78..]}") + lines[7..].map(line => "{line}")
}

fn porosities(output: Str) -> List<Text> { output.lines()[1..7].map(line => "{line[..13].trim()}") }

test "tamping harder chokes a small puck" {
  (code, output) = run(["--width", "40", "--height", "16", "--grind", "4"])
  rows = output.lines().map(line => line.words().list())
  expect code == 0
  expect rows[1][0] == "30.0%" and rows[1][3] == "1"
  expect rows[6][0] == "1.0%" and rows[6][3] == "0" and rows[6][4] == "0.0%"
}

test "the table ends with the throat and a typical fine's depth, or a dash for none" {
  (_, output) = run(["--width", "40", "--height", "16", "--grind", "14"])
  rows = output.lines().map(line => line.words().list())
  expect rows[0].last_items(3) == ["throat", "fine", "depth"]
  expect rows[1][5..] == ["3.00", "2"]
  expect rows[2][5..] == ["1.83", "-"]
  expect rows[6][5..] == ["-", "-"]
}

test "a voxel size changes just the throat's column" {
  // The second grind's fine is just over 3 voxels, but times 0.1 it rounds to the same as 3 does.
  grind = each("12", "12.000000000000002")
  puck: List<Text> = ["--width", "40", "--height", "16", "--grind", grind]
  (voxel_size, throat) = each(("25", "45.71"), ("1", "1.83"), ("0.1", "0.18"))
  (_, plain) = run(puck)
  (code, output) = run(puck + ["--voxel-size", voxel_size])
  expect code == 0
  expect output.lines()[0][65..78].trim() == "throat (um)"
  expect output.lines()[1][65..78].trim() == throat
  expect output.lines()[6][65..78].trim() == "-"
  expect without_throats(output) == without_throats(plain)
}

test "a voxel size outside its range is refused, as a grind below 1 is" {
  voxel_size = each("0", "-1", "0.0009", "1000001", "inf", "nan")
  expect run(["--voxel-size", voxel_size]) == (2, "")
  expect run(["--grind", "0.5"]) == (2, "")
}

test "the picture tells wet pores from dry ones" {
  grid = pores.Grid.of(Shape(4, 1, 3), (x, _, z) => x == 0 or (x == 2 and z == 2))
  expect cross_section(pores.label(grid)) == "\n|#   |\n|# o |"
}

test "a puck with no height is refused" { expect run(["--height", "0"]) == (1, "") }

test "a coarse grind's rows and caption show the porosity that it overshot to" {
  set_time_limit(120s)
  (_, output) = run(["--grind", "200"])
  expect porosities(output) == ["17.9%", "17.9%", "2.6%", "2.6%", "2.6%", "0.8%"]
  expect output.lines()[8] == "A cut through the middle, at 2.6% porosity."
}

test "every option may be given at once" {
  (code, output) =
    run(["--width", "61", "--height", "25", "--grind", "9.5", "--seed", "-3", "--voxel-size", "40"])
  rows = output.lines()[1..7].map(line => line.words().list())
  expect code == 0
  expect porosities(output) == ["29.9%", "19.9%", "9.9%", "5.0%", "3.0%", "1.0%"]
  expect rows.map(row => row[1]) == ["115", "199", "309", "349", "313", "188"]
  expect rows.map(row => row[3]) == ["1", "1", "2", "0", "0", "0"]
  expect rows.map(row => row[5]) == ["73.14", "40.00", "40.00", "-", "-", "-"]
  expect rows.map(row => row[6]) == ["14", "1", "0", "0", "-", "-"]
  expect output.lines()[8] == "A cut through the middle, at 9.9% porosity."
}

type SmallSide = Int where 1 <= it <= 14
type SmallGrind = Int where 1 <= it <= 40

test "each porosity that's shown is its own puck's share of the basket" (
  width: SmallSide,
  height: SmallSide,
  grind: SmallGrind,
  seed: u8,
) {
  set_time_limit(120s)
  var basket = 0
  for x in 0..width {
    for y in 0..width {
      if (2 * x + 1 - width).pow(2) + (2 * y + 1 - width).pow(2) < width.pow(2) { basket += height }
    }
  }

  expected = [0.3, 0.2, 0.1, 0.05, 0.03, 0.01].map(porosity => {
    grid = puck.pack(Shape(width, width, height), Recipe { grind: F64(grind), porosity, seed })
    "{(100.0 * F64(grid.empty_count()) / F64(basket)).to_fixed(1)}%"
  })

  (_, output) = run(["--width={width}", "--height={height}", "--grind={grind}", "--seed={seed}"])
  expect porosities(output) == expected
  expect output.lines()[8] == "A cut through the middle, at {expected[2]} porosity."
}
