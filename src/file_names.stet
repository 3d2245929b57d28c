// Names each chart, as in ada-strong-4096.svg, grace-weak-1000over3.svg or
// class-strong-4096-from-1.svg.
import unicode
import ./experiments { Experiment }

// With the rest of the name, this stays well within the 255 bytes that file systems allow.
const longest_series_bytes = 80

// Different series can be spelled alike in a file name, so this keeps the names that are in use.
pub type FileNames {
  owner: Text,  // Stands in for the student in each name, unless it's empty.
  pub readonly taken: Set<Text> = Set(),  // With their case folded.
  uses_of_stem: Map<Text, Int> = Map(),  // Saves trying every number again for each new name.
}

// If the runs don't say whose they are, pass the name of their file, without its folder.
pub fn FileNames.new(input_name: Str = "") -> FileNames {
  FileNames { owner: without_extension(input_name) }
}

// A point at the start of a name doesn't begin an extension.
pub fn without_extension(name: Str) -> Str {
  before = name.cut_last('.').0
  if before.is_empty() { name } else { before }
}

pub fn FileNames.next(edit self, experiment: Experiment) -> Text {
  // The name is new, even where file names ignore case, and no name is ever forgotten.
  claim not (old @taken).has(unicode.fold_full(result))
  claim @taken.has(unicode.fold_full(result)) and @taken.has_all(old @taken)

  @unused(stem_of(@owner, experiment.baseline().setup.series.labels(), experiment))
}

// Names the chart of the class table that has this experiment.
pub fn FileNames.next_for_class(edit self, experiment: Experiment) -> Text {
  // The name is new in the same way.
  claim not (old @taken).has(unicode.fold_full(result))
  claim @taken.has(unicode.fold_full(result)) and @taken.has_all(old @taken)

  setup = experiment.baseline().setup
  @unused("{stem_of("class", setup.series.by, experiment)}-from-{setup.processors}")
}

fn FileNames.unused(edit self, stem: Str) -> Text {
  claim not (old @taken).has(unicode.fold_full(result))
  claim @taken.has(unicode.fold_full(result)) and @taken.has_all(old @taken)

  edit count = @uses_of_stem.get_or_insert(unicode.fold_full(stem), 0)
  loop {
    count += 1
    name: Text = if count == 1 { "{stem}.svg" } else { "{stem}_{count}.svg" }
    if @taken.add(unicode.fold_full(name)) { return name }
  }
}

fn stem_of(owner: Str, series_labels: [Text], experiment: Experiment) -> Text {
  fixed = experiments.fixed_size(experiment.kind, experiment.baseline().setup)
  size = if fixed.denominator == 1 {
    "{fixed.numerator}"
  } else {
    "{fixed.numerator}over{fixed.denominator}"
  }

  labels = series_labels.join(" ")
  series = slug(if owner.is_empty() { labels } else { "{owner} {labels}" })
  if series.is_empty() {
    "{experiment.kind.name}-{size}"
  } else {
    "{series}-{experiment.kind.name}-{size}"
  }
}

// Keeps letters and digits, in lower case, with a hyphen for each gap between them.
fn slug(text: Str) -> Text {
  var spaced = ""
  for c in unicode.nfc(unicode.lower(text)).chars {
    spaced.push_char(if unicode.is_letter(c) or c.is_digit() { c } else { ' ' })
  }

  spaced.first_bytes(longest_series_bytes).words().list().join("-")
}
