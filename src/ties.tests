import ./samples { report_text }

// Returns those steps of a script, counting from 1, in the order given.
fn reordered(script: Str, numbers: [Int]) -> Text {
  lines = script.split(';').list()
  numbers.map(number => lines[number - 1]).join(";")
}

test "a merge that ran earlier and lost a row is the origin" {
  author = "load rows=100; merge(load)>x rows=100; fit(x)>f mean=1; "
    + "merge(load)>y rows=80; fit(y)>g mean=2; T1(f) printed=1; T2(g) printed=2"
  rerun = reordered(author, [1, 4, 5, 2, 3, 6, 7]).replace("rows=80", "rows=79")
  expect report_text(author, rerun) == """
    Verdict: differs
    Steps: 7 paired, 0 only the author's, 0 only the rerun's
    Figures: 0 printed differently, 2 printed the same, 0 not produced
    Difference 1 of 1: lost rows at step 4 "merge"
      Origin: step 4 "merge", which is the rerun's step 2
        lost rows: rows 80 -> 79
      Reaches 1 published figure
        step 7 "T2": printed digits don't change, "2"
    """
}

const three_files = """
  read>f1 rows=10; clean(f1)>c1 rows=9;
  read>f2 rows=20; clean(f2)>c2 rows=19;
  read>f3 rows=30; clean(f3)>c3 rows=29;
  append(c1,c2,c3) rows=57; T1(append) printed=57
  """

test "a file that was read first isn't blamed for the rows that its cleaning lost" {
  rerun = reordered(three_files, [5, 6, 1, 2, 3, 4, 7, 8]).replace("29", "25").replace("57", "53")
  expect report_text(three_files, rerun) == """
    Verdict: differs
    Steps: 8 paired, 0 only the author's, 0 only the rerun's
    Figures: 1 printed differently, 0 printed the same, 0 not produced
    Difference 1 of 1: lost rows at step 6 "clean"
      Origin: step 6 "clean", which is the rerun's step 2
        lost rows: rows 29 -> 25
      Reaches 1 published figure
        step 8 "T1": printed digits change, "57" -> "53"
    """
}

test "files that are read in reverse agree" {
  expect report_text(three_files, reordered(three_files, [5, 6, 3, 4, 1, 2, 7, 8])) == """
    Verdict: agrees in full
    Steps: 8 paired, 0 only the author's, 0 only the rerun's
    Figures: 0 printed differently, 1 printed the same, 0 not produced
    """
}

test "a rerun that has read only the last file is compared with that file" {
  expect report_text(three_files, "read>f3 rows=26; clean(f3)>c3 rows=25…") == """
    Verdict: differs
    The rerun ended early or is still going, after 2 steps
    Steps: 2 paired, 6 only the author's, 0 only the rerun's
    Not rerun: 6 steps, first step 1 "read"
    Figures: 0 printed differently, 0 printed the same, 1 not produced
    Difference 1 of 1: lost rows at step 5 "read"
      Origin: step 5 "read", which is the rerun's step 1
        lost rows: rows 30 -> 26
      Reaches 1 published figure
        step 8 "T1": not produced by the rerun
    """
}

test "a step that ran a little earlier counts as rerun" {
  author = "load rows=100; describe(load)>s1 mean=5; clean(load) rows=90; "
    + "fit(clean) mean=2; describe(clean)>s2 mean=6; T1(fit) printed=2"
  expect report_text(author, reordered(author, [1, 2, 3, 5, 4, 6])) == """
    Verdict: agrees in full
    Steps: 6 paired, 0 only the author's, 0 only the rerun's
    Figures: 0 printed differently, 1 printed the same, 0 not produced
    """
}

test "temporary names that an extra step has shifted still agree" {
  author = "load rows=100; draw(load)>t1 mean=1; draw(load)>t2 mean=2"
  rerun = "load rows=100; peek(load)>t1 rows=100; draw(load)>t2 mean=1; draw(load)>t3 mean=2"
  expect report_text("{author}; T1(load) printed=1", "{rerun}; T1(load) printed=1") == """
    Verdict: agrees in full
    Steps: 4 paired, 0 only the author's, 1 only the rerun's
    Figures: 0 printed differently, 1 printed the same, 0 not produced
    """
}
