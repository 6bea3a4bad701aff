// The command line. The command's other tests are in command/, by subject.
import server/scenarios { run_command, write_file }
import ./testing/runs { mill_addresses, mill_ranges, refusal, with_files }

test "an option that's given twice is refused, and named" with scenarios {
  (option, first, second) = each(
    ("--aliases", "m", "n"),
    ("--csv", "edits", "addresses"),
    ("--ignore", "zip", "unit"),
    ("--apply", "m", "n"),
    ("--stubs", "0", "4"),
  )
  with_files(mill_ranges, mill_addresses, () => {
    write_file("m", "former,current\nPond Rd,Mill Rd\n")
    write_file("n", "former,current\nElm Rd,Oak Rd\n")
    expect run_command("{option} {first} r a {option}{each(" ", "=")}{each(first, second)}")
      == refusal("{option} was given twice (see --help)")
  })
}

test "the N of --stubs has to be a whole number" with scenarios {
  with_files(mill_ranges, mill_addresses, () => {
    expect run_command("r a --stubs '{each("2.5", "-1", "+4", "four", "1e3", "1,000", " 4", "")}'")
      == refusal("--stubs: must be a whole number, 0 or more (see --help)")
  })
}
