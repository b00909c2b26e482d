// Which portfolio files are accepted, and what's said about them.
import ../main { run_command, run_on_file, run_on_rows }
import ./samples { csv_header, header, weight_warning }

test "a portfolio can come from a file" {
  run = run_on_rows(["b,annuity,70,no,50,1", "a,term,40,yes,1000,10"])
  expect run.exit_code == 0
  expect run.stdout.contains("\na       term      40  yes      1,000    10       1\n")
}

test "a spreadsheet's blank rows, spare columns and spellings are accepted" {
  file = "\u{feff},,,,,,,\r\n"
    + "note,id,product,age,smoker,amount,term,note\r\n"
    + "x,T1,term,40,Y,100000,10,y\r\n"
    + ",,,,,,,\r\n"
    + ", E1 ,endowment,50,FALSE,20000,5,\r\n"
    + "\r\n"
    + ",A1,annuity,70,1,4000,1,"
  run = run_on_file(file, ["--csv"])
  expect run.exit_code == 0
  expect run.stdout == """
    id,product,age,smoker,amount,term,weight
    T1,term,40,yes,100000,10,1
    E1,endowment,50,no,20000,5,1
    A1,annuity,70,yes,4000,1,1

    """
  expect run.stderr.has("standins: annuity is out by up to 0.00% on the fitting forecasts")
}

test "a file that's missing or wrong is refused" {
  (name, message) = each(
    ("empty", "there are no policies"),
    ("missing", "no such file"),
    ("twice", "line 3: the id a is already taken"),
    ("old", "line 2"),
  )
  run = run_command(
    [name],
    [
      ("twice", "{header}a,term,40,no,1000,10\na,term,40,no,1000,10\n"),
      ("old", "{header}a,term,121,no,1000,10\n"),
      ("empty", header),
    ],
  )
  expect run.is_refused()
  expect run.stderr.size == 1 and run.stderr[0].contains(message)
}

test "a smoker cell that's empty or unknown should be yes or no" {
  (cell, problem) = each(("", "is empty, but must be yes or no"), ("maybe", "must be yes or no"))
  run = run_on_rows(["P1,term,40,{cell},100000,10"])
  expect run.is_refused()
  expect run.stderr == ["standins: in: smoker: {problem}, on line 2"]
}

// Ids

test "an id between direction characters is repeated, and one of those alone is blank" {
  (id, message) = each(("\u{202a}P1\u{202c}", "is already taken"), ("\u{202c}", "can't be blank"))
  run = run_on_rows(["P1,term,40,no,100000,10", "{id},term,50,no,200000,20"], ["--csv"])
  expect run.is_refused()
  expect run.stderr.size == 1
  expect run.stderr[0].contains("line 3") and run.stderr[0].contains(message)
}

test "an id is repeated however its accent was typed" {
  run = run_on_rows(["Zo\u{eb},term,40,no,100000,10", "", "Zoe\u{308},annuity,70,no,4000,1"])
  expect run.is_refused()
  expect run.stderr == ["standins: in: line 4: the id \"Zoe\u{308}\" is already taken"]
}

test "ids are compared in the order that they're written, and capitals count" {
  rows = [
    "P1,term,40,no,100000,10",
    "\u{202e}1P,endowment,50,no,20000,5",
    "p1,annuity,70,no,4000,1",
  ]
  run = run_on_rows(rows, ["--csv"])
  expect run.exit_code == 0
  expect run.stdout == """
    id,product,age,smoker,amount,term,weight
    P1,term,40,no,100000,10,1
    \u{202e}1P,endowment,50,no,20000,5,1
    p1,annuity,70,no,4000,1,1

    """
}

test "an accepted id keeps its direction characters and blank Braille cells in the CSV" {
  row = "\u{202a}P\u{2066}1\u{202c}\u{2800},term,40,no,100000,10"
  run = run_on_rows([row], ["--csv"])
  expect run.exit_code == 0 and run.stdout == "{csv_header}{row},1\n"
}

// Ditto marks

test "a file is refused if ditto marks hide a policy" {
  file = each(
    """
      id,product,age,smoker,amount,term,branch
      A,term,40,no,1000,10,north
      B,term,50,no,2000,20,"
      C,term,60,yes,3000,5,"
      """,
    """
      id,branch,product,age,smoker,amount,term
      A,north,term,40,no,1000,10
      B,",annuity,70,no,2000,1
      C,",term,60,yes,3000,5
      """,
  )
  run = run_on_file("{file}\n", ["--csv"])
  expect run.is_refused()
  expect run.stderr.size == 1 and run.stderr[0].contains("line 3")
}

test "ditto marks in a weight column are refused too, by a line that counts blank ones" {
  run = run_on_file(
    "{csv_header}\nA,term,40,no,1000,10,1\nB,term,50,no,2000,20,\"\nC,term,60,yes,3000,5,\"\n"
  )
  expect run.is_refused()
  expect run.stderr == [
    "standins: in: line 4: a cell seems to hold another row, "
      + "so look for a stray quote or a ditto mark",
  ]
}

test "other cells of several lines are accepted" {
  file = "id,product,age,smoker,amount,term,note\n"
    + "A,term,40,no,1000,10,\"Flat 1, 2 High St,\nOld Town, Leeds, Yorkshire, long term let\"\n"
    + "B,annuity,70,no,2000,1,\"was\nterm\nuntil 2020\"\n"
  run = run_on_file(file, ["--csv"])
  expect run.exit_code == 0
  expect run.stdout == "{csv_header}A,term,40,no,1000,10,1\nB,annuity,70,no,2000,1,1\n"
}

// A weight column

test "a CSV of stand-ins that's read back loses its weights, and the run says so" {
  file = "{csv_header}T3,term,44,no,250000,20,4\nA1,annuity,69,yes,5200,1,1250\n"
  run = run_on_file(file, ["--csv", "--stand-ins", "2"])
  expect run.exit_code == 0
  expect run.stdout == "{csv_header}T3,term,44,no,250000,20,1\nA1,annuity,69,yes,5200,1,1\n"
  expect run.stderr == [
    weight_warning,
    "standins: term is out by up to 0.00% on the fitting forecasts",
    "standins: annuity is out by up to 0.00% on the fitting forecasts",
  ]
}

test "a report says so too, and only once" {
  run = run_on_file("Weight,weight,{csv_header}2,3,T3,term,44,no,250000,20,4\n")
  expect run.exit_code == 0 and run.stderr == [weight_warning]
}

test "a run that's refused doesn't mention the weight column" {
  (age, allowed) = each((121, "2"), (69, "1"))
  file = "{csv_header}T3,term,44,no,2500,20,4\nA1,annuity,{age},yes,52,1,9\n"
  run = run_on_file(file, ["--stand-ins", allowed])
  expect run.is_refused() and run.stderr.size == 1 and run.stderr[0] != weight_warning
}
