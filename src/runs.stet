// A timing run, and what says which others it may be compared with.

pub type Positive = Int where it >= 1

// The `file_number` of runs that aren't tied to their file, as when a column names their student.
pub const any_file = 0

// Whose runs they are, and what else keeps them apart from others.
pub data Series {
  student: Text = "",  // It's empty if nothing says who that is.
  // In a class, each file with no student column has its own number, from 1, since names can clash.
  file_number: Int = any_file,
  by: List<Text> = [],  // Each `--by` column's name and value, as in "machine x".
}

Series is Ordered

// The student, if there's one, and then the `--by` values.
pub fn Series.labels(self) -> List<Text> {
  if @student.is_empty() { @by } else { [@student] + @by }
}

// What was run. Runs with equal setups are repeats of each other.
pub data Setup {
  series: Series,
  size: Positive,  // The total problem size, over all processors.
  processors: Positive,
}

pub data Run { setup: Setup, nanoseconds: Positive }
