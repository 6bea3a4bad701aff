// The warning for a center that the county has and the table doesn't.
import server/scenarios { CommandResult, run_command }
import ../testing/messages { new_center }
import ../testing/runs { apply, with_rows }

const ranges = "Mill Rd,1,999,both,North\nPier Rd,1,99,both,041\n"
const null_rows = "5,Mill Rd,NORTH\n11,Mill Rd,NULL\n901,Mill Rd,NULL\n"

const null_warning = new_center(3, "NULL", 2)

const null_edits = """
  edit,action,line,street,town,low,high,side,center,accept
  1,remove,2,Mill Rd,,1,999,both,North,
  1,add,,Mill Rd,,1,10,both,North,
  1,add,,Mill Rd,,11,901,both,NULL,
  1,add,,Mill Rd,,902,999,both,North,

  """

test "a center that the table lacks is named, and its edit is drafted all the same" with scenarios {
  with_rows(ranges, null_rows, () => {
    expect run_command("r a --csv edits")
      == CommandResult { exit_code: 1, stdout: null_edits, stderr: null_warning }
    outcome = run_command("r a {each("", "--csv addresses")}")
    expect outcome.exit_code == 1 and outcome.stderr == null_warning
  })
}

test "--apply names a center that the old table lacks, even if the new one has it" with scenarios {
  with_rows(ranges, null_rows, () => {
    outcome = apply(null_edits.replace("NULL,", "NULL,yes"))
    expect outcome.exit_code == 0 and outcome.stdout.contains("Mill Rd,11,901,both,NULL\n")
    expect outcome.stderr.starts_with("{null_warning}rangecheck: applied 1 edit\n")
  })
}

test "each center that the table lacks is named once, in any spelling, and on any street"
    with scenarios {
  with_rows(ranges, "1,Mill Rd,041\n\n1,Elm St,Nrth\n1,Pier Rd,41\n3,Mill Rd, NRTH\n", () => {
    expect run_command("r a").stderr == """
      rangecheck: a, line 4: center "Nrth" isn't in the table. The county gives it 2 addresses, starting here
      rangecheck: a, line 5: center "41" isn't in the table. The county gives it 1 address, starting here

      """
  })
}
