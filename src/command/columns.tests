// Which columns the command uses, passes over and refuses.
import random
import server/scenarios { CommandResult, run_command, write_file }
import ../testing/extra_columns { Sheet }
import ../testing/messages { all_agreeing }
import ../testing/runs { mill_ranges, refusal, with_files }

fn unlisted(path: Str, names: Str) -> Text {
  "{path}, line 1: these columns aren't used, and aren't empty: {names}. "
    + "Head a column of towns \"town\", and move any part of a street's name into that name. "
    + "List the rest in --ignore, with commas between them"
}

test "when all agree the exit code is 0, and an empty column gets no warning" with scenarios {
  with_files(mill_ranges, "number,predir,street,center\n101,,Mill Rd,north\n", () => {
    expect run_command("r a") == CommandResult { stdout: all_agreeing(1) }
  })
}

test "columns that are listed or empty pass without a warning" with scenarios {
  ranges = "street,low,high,side,center,ESN\nMAIN ST,1,99,both,North,041\n"
  addresses = "number,street,center,occupied,notes,\n5,Main St,North,N,,x\n7,Main St,North,Y,,\n"
  with_files(ranges, addresses, () => {
    expect run_command("r a --ignore 'Occupied, esn,column 6,parcel'")
      == CommandResult { stdout: all_agreeing(2) }
  })
}

test "a home isn't passed against another town's range, or another type of street" with scenarios {
  (heading, listed, actual) = each(("city", "Ash", "Birch"), ("type", "St", "Ave"))
  ranges = "street,low,high,side,center,{heading}\nMAIN,1,99,both,North,{listed}\n"
  with_files(ranges, "number,street,center,{heading}\n5,Main,North,{actual}\n", () => {
    outcome = run_command("r a")
    expect outcome.exit_code == 2 and outcome.stdout == ""
    expect outcome.stderr.contains(heading) and outcome.stderr.contains("--ignore")
  })
}

test "a column whose heading is blank or has a comma goes by its position" with scenarios {
  ranges = "street,,low,high,side,center\nMAIN,ST,1,99,both,North\n"
  with_files(ranges, "number,city,street,center,,\"st, ave\"\n11,Ash,Main,North,,Ave\n", () => {
    expect run_command("r a") == refusal(unlisted("r", "column 2"))
    expect run_command("r a --ignore 'column 2,st, ave'")
      == refusal(unlisted("a", "city, column 6"))
    expect run_command("r a --ignore 'column 2,city,column 6'").exit_code == 0
  })
}

test "every unused column is named, however many there are" with scenarios {
  names = List.filled_by(300, at => "field {at}")
  addresses = "number,street,center,{names.join(",")}\n101,Mill Rd,North{",x".repeat(300)}"
  with_files(mill_ranges, addresses, () => {
    expect run_command("r a") == refusal(unlisted("a", names.join(", ")))
  })
}

test "listing a heading changes nothing in a file that uses it" with scenarios {
  name = each("street", "low", "high", "side", "center", "number", "former", "current", "town")
  ranges = "street,town,low,high,side,center\nMill Rd,Ash,1,9,odd,A\n"
  with_files(ranges, "number,street,town,center\n1,Elm Rd,Ash,A\n1,Elm Rd,Fir,A\n", () => {
    write_file("n", "former,current\nMill Rd,Elm Rd\n")
    plain = run_command("r a --aliases n")
    expect plain.exit_code == 1
    expect run_command("r a --aliases n --ignore 'zip, {name.upper_ascii()}'") == plain
  })
}

test "a heading that only another file uses is passed over if it's listed" with scenarios {
  name = each("side", "low", "current")
  with_files(mill_ranges, "number,street,center,{name}\n101,Mill Rd,North,left\n", () => {
    expect run_command("r a") == refusal(unlisted("a", name))
    expect run_command("r a --ignore {name}") == CommandResult { stdout: all_agreeing(1) }
  })
}

test "a direction in a column of its own is refused, in any of the files" with scenarios {
  advice = "which may be the street's direction. "
    + "A column with nothing but directions can't be ignored. "
    + "Move the directions into the streets' names, or remove the column"
  ranges = "predir,street,low,high,side,center\nN,MAIN ST,1,99,both,North\n"
  with_files(ranges, "number,predir,street,center\n11,S,Main St,Harbor\n7,,Main St,North\n", () => {
    expect run_command("r a")
      == refusal("{unlisted("r", "predir")}\nrangecheck: r, line 2: predir is \"N\", {advice}")
    command = "r a --ignore predir"
    expect run_command(command) == refusal("r, line 2: predir is \"N\", {advice}")
    write_file("r", "street,low,high,side,center\nMAIN ST,1,99,both,North\n")
    expect run_command(command) == refusal("a, line 2: predir is \"S\", {advice}")
    write_file("n", "predir,former,current\nW,Mill Rd,Main St\n")
    expect run_command("{command} --aliases n") == refusal("n, line 2: predir is \"W\", {advice}")
  })
}

test "a highway's northbound side isn't paired with its southbound one" with scenarios {
  ranges = "street,travel,low,high,side,center\nRoute 9,NB,1,99,both,A\n"
  with_files(ranges, "number,street,travel,center\n11,Route 9,SB,A\n", () => {
    outcome = run_command("r a {each("", "--ignore travel")}")
    expect outcome.exit_code == 2 and outcome.stderr.contains("r, line 2: travel is \"NB\"")
  })
}

test "towns in just one file are refused" with scenarios {
  with_files(mill_ranges, "number,street,town,center\n101,Mill Rd,Ash,North\n", () => {
    expect run_command("r a")
      == refusal("the ranges and the addresses both need a town column, or neither")
  })
}

fn expect_columns_accounted_for(edit rng: random.Rng, has_list: Bool) {
  // These are in the order that they're read.
  paths = ["n", "r", "a"]
  sheets: List<Sheet> = [
    Sheet.draw(edit rng, [["former", "Elm Ln", "Fir Ln"], ["current", "Oak St", "Oak St"]]),
    Sheet.draw(edit rng, [
      ["street", "Oak St", "Oak St"],
      ["low", "1", "2"],
      ["high", "9", "8"],
      ["side", "O", "E"],
      ["center", "North", "North"],
    ]),
    Sheet.draw(edit rng, [
      ["number", "1", "2", "3"],
      ["street", "Oak St", "Elm Ln", "Fir Ln"],
      ["center", "North", "North", "North"],
    ]),
  ]

  for at, drawn in sheets { write_file(paths[at], drawn.text) }
  listed = if has_list { extra_columns.draw_list(edit rng, sheets) } else { [] }
  list = listed.map(name => extra_columns.respell(edit rng, name)).join(",")
  outcome = run_command("r a --aliases n" + if has_list { " --ignore '{list}'" } else { "" })

  at = sheets.find_where(it => it.extras.any(column => column.stops_a_run(listed))) else {
    expect outcome == CommandResult { stdout: all_agreeing(3) }
    return
  }

  expect outcome.exit_code == 2 and outcome.stdout == ""
  expect outcome.stderr.lines().all(line => line.starts_with("rangecheck: {paths[at]}, line "))
  for column in sheets[at].extras {
    is_named = [",", " ", "."].any(after => outcome.stderr.contains(" {column.name}{after}"))
    expect is_named == column.stops_a_run(listed)
  }
}

test "there's a report just when each column of each file is used, empty or rightly listed" (
  seed: u64,
) with scenarios {
  with_files("", "", () => {
    var rng = random.new(seed)
    for round in 0..10 { expect_columns_accounted_for(edit rng, has_list: round >= 2) }
  })
}
