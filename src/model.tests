// Compares the whole command with a slow model of the spec, which uses none of the program's code.
import server/scenarios { read_file, run_command }
import ./main

// There are few values, so that runs often repeat and experiments often overlap.
type Student = ada | bob
type Count = Int where 1 <= it <= 4
type Seconds = Int where 1 <= it <= 12
type Goal = Int where 1 <= it <= 100
data Row { student: Student, size: Count, processors: Count, seconds: Seconds }

fn is_same_experiment(is_weak: Bool, a: Row, b: Row) -> Bool {
  is_same_size = if is_weak {
    a.size * b.processors == b.size * a.processors
  } else {
    a.size == b.size
  }

  a.student == b.student and is_same_size
}

fn twice_median(rows: [Row], count: Int) -> Int {
  var times = rows.filter(row => row.processors == count).map(row => Int(row.seconds)).sorted()
  while times.size > 2 { times = copy times[1..times.size - 1] }
  times[0] + times[times.size - 1]
}

// An experiment is known by its student, kind and counts, and then comes what's concluded from it.
fn expected_summary(is_weak: Bool, rows: [Row], goal: Goal) -> Text {
  counts = Set.of(rows.map(row => Int(row.processors))).keys().sorted()
  base = counts[0]
  var summary = "{rows[0].student} {if is_weak { "Weak" } else { "Strong" }}"
  var best = base
  for count in counts {
    (base_time, time) = (twice_median(rows, base), twice_median(rows, count))
    tenths = if is_weak {
      1000 * base_time / time
    } else {
      1000 * base_time * base / (time * count)
    }

    summary.add(
      " {count}x{rows.count(row => row.processors == count)}={tenths / 10}.{tenths % 10}%"
    )
    best_time = twice_median(rows, best)
    is_faster = if is_weak { count * best_time > best * time } else { time < best_time }
    if tenths >= 10 * goal and is_faster { best = count }
  }

  "{summary} use {best} baseline {base}"
}

// Reads the same summary from a section of the report, and checks that its chart agrees.
fn printed_summary(section: Str) -> Text {
  lines = section.lines()
  title = lines[0].words().list()
  var summary = "{title[0].trim_suffix(":")} {title[1]}"
  for line in lines {
    words = line.words().list()
    if words[0].to_int() is not none {
      summary.add(
        " {words[0]}x{words[1]}={words.first_where(word => word.ends_with("%")) else "?"}"
      )
    } else if words[0] == "Use" or words[0] == "Baseline:" {
      summary.add(" {words[0].trim_suffix(":").lower_ascii()} {words[1]}")
      chart =
        read_file(lines[lines.size - 1].trim_prefix("Chart: ")) else panic("no chart was saved")
      expect chart.contains(">{line.replace("'", "&#39;")}<")
    }
  }

  summary
}

test "the report and the charts match the model" (rows: List<Row>, goal: Goal) with scenarios {
  var expected = List<Text>(), left_over = 0
  for at, row in rows {
    var is_compared = false
    for is_weak in [false, true] {
      members = rows.filter(other => is_same_experiment(is_weak, row, other))
      if members.all(other => other.processors == row.processors) { continue }
      is_compared = true
      is_first = not rows[..at].any(other => is_same_experiment(is_weak, row, other))
      if is_first { expected.push(expected_summary(is_weak, members, goal)) }
    }

    if not is_compared { left_over += 1 }
  }

  lines = rows.map(row => "{row.student},{row.size},{row.processors},{row.seconds}\n")
  input = "student,size,processors,seconds\n{lines.join("")}"
  scenarios.run(main.main, autostart: false, () => {
    outcome = run_command("- -e {goal}", input: input)
    expect outcome.exit_code == if expected.is_empty() { 1 } else { 0 }
    (charted, not_charted) = outcome.stdout.cut_text("Not charted")
    sections = charted.split_text("\n\n").filter(section => not section.is_blank())
    expect sections.map(section => printed_summary(section)).sorted() == expected.sorted()

    listed = (not_charted else "").lines().filter_map(line => line.words().get(6)?.to_int())
    expect listed.sum() == left_over
  })
}
