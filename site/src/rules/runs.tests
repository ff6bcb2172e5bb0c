fn flags_of(picture: Str) -> List<Bool> { picture.bytes.map(mark => mark == '#') }

expect longest_run(flags_of("")).length() == 0
expect longest_run(flags_of("...")).length() == 0
expect longest_run(flags_of("####")) == Run { start: 0, end: 4 }
expect longest_run(flags_of("##.###.#")) == Run { start: 3, end: 6 }
expect longest_run(flags_of("#..##")) == Run { start: 3, end: 5 }

test "of two runs that tie, the one nearer the butt is kept" {
  expect longest_run(flags_of(".##.##")) == Run { start: 1, end: 3 }
}
