// Compares the whole command with a slow model of the spec, which uses none of the program's code.
import server/scenarios { read_file, run_command }
import ./plot_reader { Element, Plot }
import ./tool { chart_paths, has_line, saved_chart, with_tool }

// There are few values, so that runs often repeat and experiments often overlap. Two of the series
// differ only in case, and two only in the machine.
table Series | student: Str | machine: Str {
  first      | "ada"        | "x"
  alike      | "Ada"        | "x"
  elsewhere  | "ada"        | "y"
}

type Count = Int where 1 <= it <= 4
type Seconds = Int where 1 <= it <= 12
type Goal = Int where 1 <= it <= 100
data Row { series: Series, size: Count, processors: Count, seconds: Seconds }

fn Row.owner(self) -> Text { "{@series.student}, machine {@series.machine}" }

fn is_same_experiment(is_weak: Bool, a: Row, b: Row) -> Bool {
  is_same_size = if is_weak {
    a.size * b.processors == b.size * a.processors
  } else {
    a.size == b.size
  }

  a.series == b.series and is_same_size
}

// An experiment. Its times are doubled, so that every median is whole.
data Expected { is_weak: Bool, rows: List<Row>, goal: Goal, limit: Count? }
data Ratio { top: Int, bottom: Int }

fn Expected.counts(self) -> List<Int> {
  Set.of(@rows.map(row => Int(row.processors))).keys().sorted()
}

fn Expected.times(self, count: Int) -> List<Int> {
  @rows.filter(row => row.processors == count).map(row => 2 * row.seconds).sorted()
}

fn Expected.median(self, count: Int) -> Int {
  var times = @times(count)
  while times.size > 2 { times = copy times[1..times.size - 1] }
  (times[0] + times[times.size - 1]) / 2
}

fn Expected.speedup(self, count: Int, time: Int) -> Ratio {
  base = @counts()[0]
  if @is_weak {
    return Ratio { top: count * @median(base), bottom: base * time }
  }

  Ratio { top: @median(base), bottom: time }
}

fn Expected.efficiency_in_tenths(self, count: Int, time: Int) -> Int {
  speedup = @speedup(count, time)
  1000 * speedup.top * @counts()[0] / (speedup.bottom * count)
}

fn Expected.meets_goal(self, count: Int, time: Int) -> Bool {
  @efficiency_in_tenths(count, time) >= 10 * @goal
}

fn Expected.is_over_200_percent(self, count: Int, time: Int) -> Bool {
  speedup = @speedup(count, time)
  speedup.top * @counts()[0] > 2 * speedup.bottom * count
}

fn Expected.crash_warnings(self) -> List<Text> {
  @counts()
    .filter(count => @times(count).any(time => @is_over_200_percent(count, time)))
    .map(count => {
      "Check the {seconds_text(@times(count)[0])} s run on {count.with_noun("processor", "processors")}: over 200% efficiency may mean that it crashed."
    })
}

fn Expected.best_of(self, counts: [Int]) -> Int? {
  var best = try counts.first()
  for count in counts {
    (this, record) = (@speedup(count, @median(count)), @speedup(best, @median(best)))
    is_faster = this.top * record.bottom > record.top * this.bottom
    if @meets_goal(count, @median(count)) and is_faster { best = count }
  }

  best
}

fn Expected.best(self) -> Int { @best_of(@counts()) else panic("an experiment has counts") }

fn Expected.advised(self) -> Int? {
  limit = @limit else return @best()
  @best_of(@counts().filter(count => count <= limit))
}

// It's as if the baseline had only ever run at its fastest.
fn Expected.baseline_doubt(self) -> Text? {
  (base, count) = (@counts()[0], try @advised())
  fastest = @times(base)[0]
  rows = @rows.filter(row => row.processors != base or 2 * row.seconds == fastest)
  at_its_best = Expected { ..self, rows }
  if count == base or at_its_best.meets_goal(count, @median(count)) { return none }
  tenths = at_its_best.efficiency_in_tenths(count, @median(count))
  "Against the baseline's fastest repeat ({seconds_text(fastest)} s), {count} processors would miss the target ({tenths / 10}.{tenths % 10}%)."
}

fn Expected.title(self) -> Text {
  row = @rows[0]
  if not @is_weak {
    return "{row.owner()}: Strong scaling, total size {row.size}"
  }

  common = row.size.gcd(row.processors)
  size = "{row.size / common}/{row.processors / common}"
  "{row.owner()}: Weak scaling, size {size.trim_suffix("/1")} per processor"
}

fn seconds_text(time: Int) -> Text {
  if time % 2 == 0 { "{time / 2}" } else { "{time / 2}.5" }
}

// A speedup that's exactly halfway may be rounded either way.
fn is_rounding_of(text: Str, exact: Ratio) -> Bool {
  (whole, some(places)) = text.cut('.') else return false
  hundredths = "{whole}{places}".to_int() else return false
  places.size == 2 and 2 * (hundredths * exact.bottom - 100 * exact.top).abs() <= exact.bottom
}

fn Expected.check_row(self, count: Int, line: Str) {
  (times, median) = (@times(count), @median(count))
  (fastest, slowest) = (times[0], times[times.size - 1])

  // Each figure is the median's, and then its range's if there were repeats.
  shown: List<Int> = if times.size == 1 { [median] } else { [median, slowest, fastest] }
  cells = line.replace("(", " ").replace(")", " ").replace("-", " ").words().map(word => Text(word))
  (speedups_at, efficiencies_at, verdict_at) =
    (2 + shown.size, 2 + 2 * shown.size, 2 + 3 * shown.size)
  expect cells[..2] == ["{count}", "{times.size}"]
  expect cells[2..speedups_at] == ([median] + shown[1..].reversed()).map(time => seconds_text(time))
  for at, time in shown {
    expect is_rounding_of(cells[speedups_at + at], @speedup(count, time))
    tenths = @efficiency_in_tenths(count, time)
    expect cells[efficiencies_at + at] == "{tenths / 10}.{tenths % 10}%"
  }

  verdict = if count == @advised() {
    "recommended"
  } else if @meets_goal(count, median) {
    ""
  } else {
    "below target"
  }

  expect cells[verdict_at..].join(" ") == verdict
}

fn Expected.check_sentences(self, sentences: [Text]) {
  (counts, best, advised) = (@counts(), @best(), @advised())
  expect sentences[0].starts_with(match advised {
    some(count) => "Use {count.with_noun("processor", "processors")}"
    none => "No count that was run is within the limit"
  })

  expect sentences[0].contains("the baseline") == (advised == best and best == counts[0])
  warnings = @crash_warnings()
  expect sentences[1..1 + warnings.size] == warnings
  expect sentences.count(sentence => sentence.contains("crashed")) == warnings.size
  expect sentences[1 + warnings.size].starts_with(
    if @limit is some(limit) and best > limit {
      "The limit is {limit}. Without it, the count would be {best}."
    } else if counts.any(count => count > best) {
      "Adding more stops paying"
    } else {
      "That's the largest count that was run"
    }
  )

  expect sentences.count(sentence => sentence.contains(" pay"))
    == if advised == best { 1 } else { 0 }
  expect sentences.any(sentence => sentence.contains("the slowest repeat didn't"))
    == (advised is some(count) and @times(count).any(time => not @meets_goal(count, time)))

  baseline = "Baseline: {counts[0].with_noun("processor", "processors")}, median {seconds_text(@median(counts[0]))} s."
  baseline_at = sentences.find_where(sentence => sentence.starts_with(baseline))
    else panic("the baseline isn't named")
  doubt = @baseline_doubt()
  expect sentences.count(sentence => sentence.contains("fastest repeat"))
    == if doubt is none { 0 } else { 1 }
  if doubt is some(expected) { expect sentences[baseline_at - 1] == expected }
  expect sentences.any(sentence => sentence.contains("no single-processor run")) == (counts[0] > 1)

  share_at = sentences.find_where(sentence => sentence.starts_with("Serial share: "))
  expect sentences.find("Weak scaling shows only serial work that grows with the size.")
    == if @is_weak { share_at.map(at => at + 2) } else { none }
  if share_at is some(at) {
    expect sentences[at + 1].starts_with("Shares from ")
    [lowest, highest] = percentages(sentences[at + 1]) else panic("a range has two ends")
    expect lowest <= percentages(sentences[at])[0] <= highest
  }
}

fn percentages(sentence: Str) -> List<F64> {
  sentence.words().filter_map(word => (try word.strip_suffix("%")).to_float())
}

// The file has to be this experiment's, and to say what the report does.
fn Expected.check_chart(self, chart: Str, sentences: [Text]) {
  for line in [@title()] + sentences { expect has_line(chart, line) }

  plot = Plot(chart, "speedup")
  expect plot.count_ticks().map(tick => tick.text) == @counts().map(count => "{count}")
  rings = plot.all("circle", "chosen").map(ring => ring.center())
  expect rings.size == if @advised() is none { 0 } else { 1 }
  for at, count in @counts() {
    (dot, speedup) = (plot.dots()[at], @speedup(count, @median(count)))
    at_200_percent = 2.0 * F64(count) / F64(@counts()[0])
    expect plot.reads_as(dot.place.y, min(F64(speedup.top) / F64(speedup.bottom), at_200_percent))
    expect dot.is_met == @meets_goal(count, @median(count))
    expect rings.has(dot.place) == (count == @advised())
  }
}

fn Expected.check_section(self, section: Str) {
  (lines, counts) = (section.lines().map(line => Text(line)), @counts())
  for at, count in counts { @check_row(count, lines[2 + at]) }

  sentences = lines[2 + counts.size..lines.size - 1]
  @check_sentences(sentences)
  path = lines[lines.size - 1].trim_prefix("Chart: ")
  @check_chart(saved_chart(path), sentences)
}

fn left_over_line(row: Row, rows: [Row]) -> Text {
  repeats = rows.count(other => other == Row { ..row, seconds: other.seconds })
  "  {row.owner()}: size {row.size} on {row.processors.with_noun("processor", "processors")}, {repeats.with_noun("run", "runs")}"
}

fn file_of(rows: [Row]) -> Text {
  lines = rows.map(
    row => "{row.series.student},{row.series.machine},{row.size},{row.processors},{row.seconds}\n"
  )
  "student,machine,size,processors,seconds\n{lines.join("")}"
}

fn expect_model(rows: [Row], goal: Goal, limit: Count?) {
  var expected = List<Expected>(), left_over = List<Text>()
  for at, row in rows {
    var is_compared = false
    for is_weak in [false, true] {
      members = rows.filter(other => is_same_experiment(is_weak, row, other))
      if members.all(other => other.processors == row.processors) { continue }
      is_compared = true
      is_first = not rows[..at].any(other => is_same_experiment(is_weak, row, other))
      if is_first {
        expected.push(Expected { is_weak, rows: members, goal, limit })
      }
    }

    if not is_compared { left_over.push_unique(left_over_line(row, rows)) }
  }

  option: Text = if limit is some(most) { " --limit {most}" } else { "" }
  with_tool([], () => {
    outcome = run_command("- -e {goal} --by machine{option}", input: file_of(rows))
    expect outcome.exit_code == if expected.is_empty() { 1 } else { 0 }
    (charted, not_charted) = outcome.stdout.cut_text("Not charted")
    sections = charted.split_text("\n\n").filter(section => not section.is_blank())
    expect sections.size == expected.size
    for experiment in expected {
      section = sections.first_where(section => section.starts_with("{experiment.title()}\n"))
      experiment.check_section(section else panic("an experiment isn't in the report"))
    }

    listed = (not_charted else "").lines().filter(line => line.starts_with("  "))
    expect listed.map(line => Text(line)).sorted() == left_over.sorted()
  })
}

test "the report and the charts match the model" (rows: List<Row>, goal: Goal) with scenarios {
  expect_model(rows, goal, none)
}

test "with a limit, the report and the charts match the model" (
  rows: List<Row>,
  goal: Goal,
  limit: Count,
) with scenarios {
  expect_model(rows, goal, limit)
}

fn without_advice(section: Str) -> List<Text> {
  advice = [
    "Use ", "No count ", "The limit ", "Adding more ", "That's the ", "The median on ",
    "Against the ",
  ]
  section.lines()
    .filter(line => not advice.any(start => line.starts_with(start)))
    .map(line => Text(line.trim_suffix("recommended").trim_end()))
}

// The processor labels may differ, since the recommended count's is placed first.
fn unadvised_parts(chart: Str, id: Str) -> List<Element> {
  Plot(chart, id).elements.filter(element => {
    not element.tag.starts_with("/")
      and not (element.get("class") else "").starts_with("chosen")
      and element.get("x1") is none
      and not (element.get("class") == "tick" and element.get("text-anchor") == "middle")
  })
}

test "a limit changes only the advice, and nothing if that's within it" (
  rows: List<Row>,
  goal: Goal,
  limit: Count,
) with scenarios {
  with_tool([("runs.csv", file_of(rows))], () => {
    plain = run_command("runs.csv -e {goal}").stdout.split_text("\n\n").map(part => Text(part))
    paths = plain.map(section => chart_paths(section).first())
    plain_charts = paths.map(path => read_file(try path))
    limited = run_command("runs.csv -e {goal} --limit {limit}").stdout
    expect without_advice(limited) == without_advice(plain.join("\n\n"))
    for at, section in limited.split_text("\n\n").list() {
      plain_chart = plain_charts[at] else continue
      chart = saved_chart(paths[at] else never)
      best = (plain[at].cut_text("\nUse ").1 else never).cut(' ').0.to_int() else never
      if best <= limit { expect section == plain[at] and chart == plain_chart }
      for id in ["speedup", "efficiency"] {
        expect unadvised_parts(chart, id) == unadvised_parts(plain_chart, id)
      }
    }
  })
}
