import ./class_words
import ./helpers { class_tables }

fn students(table: ClassTable) -> List<Text> { table.rows.map(row => row.series().student) }

test "tables go by --by values, kind, exact size and baseline" {
  found = class_tables([
    "Al,x,2000,6,1",
    "Al,x,1000,3,1",
    "Bo,x,333,1,1",
    "Bo,x,666,2,1",
    "Cy,x,1000,10,1",
    "Cy,x,1000,20,1",
    "Di,x,1000,9,1",
    "Di,x,1000,20,1",
    "Ed,x,999,16,1",
    "Ed,x,999,32,1",
    "Fa,x,334,1,1",
    "Fa,x,668,2,1",
    "Fa,gpu,5000,1,1",
    "Fa,gpu,10000,2,1",
    "Gu,x,3000,9,1",
    "Gu,x,1000,3,1",
  ])

  expect found.map(
    each => "{class_words.title(each)}. {class_words.subtitle(each).cut('.').0}: {students(each).join(" ")}"
  )
    == [
      "machine gpu: Weak scaling, size 5,000 per processor. Baseline: 1 processor: Fa",
      "machine x: Strong scaling, total size 999. Baseline: 16 processors: Ed",
      "machine x: Strong scaling, total size 1,000. Baseline: 9 processors: Di",
      "machine x: Strong scaling, total size 1,000. Baseline: 10 processors: Cy",
      "machine x: Weak scaling, size 333 per processor. Baseline: 1 processor: Bo",
      "machine x: Weak scaling, size 1,000/3 per processor. Baseline: 3 processors: Gu Al",
      "machine x: Weak scaling, size 334 per processor. Baseline: 1 processor: Fa",
    ]
}

test "sizes that are equal as floats have their own tables, in order" {
  found = class_tables([
    "Al,x,9000000000000000001,7,1",
    "Al,x,9000000000000000001,8,1",
    "Bo,x,9000000000000000000,7,1",
    "Bo,x,9000000000000000000,8,1",
  ])

  expect found.map(each => students(each)) == [["Bo"], ["Al"]]
}

test "rows go by exact speedup, and then by name" {
  // Zoe's is greater than Ada's by less than a float can show. Ada's, Bo's and al's are equal.
  [table] = class_tables([
    "Ada,x,8,1,9000000000",
    "Ada,x,8,2,5000000000",
    "al,x,8,1,0.9",
    "al,x,8,2,0.5",
    "Bo,x,8,1,2.7",
    "Bo,x,8,2,1.5",
    "Zoe,x,8,1,9000000000.000000001",
    "Zoe,x,8,2,5000000000",
  ]) else panic("they should share a table")
  expect students(table) == ["Zoe", "Ada", "Bo", "al"]
}

test "rows with a questioned run come last, and their warnings are in that order" {
  // Cy's crashed run isn't on the recommended count.
  [table] = class_tables([
    "Ada,x,8,1,10",
    "Ada,x,8,2,2",
    "Bo,x,8,1,10",
    "Bo,x,8,2,1",
    "Cy,x,8,1,10",
    "Cy,x,8,1,10",
    "Cy,x,8,1,0.1",
    "Cy,x,8,2,5",
    "Di,x,8,1,10",
    "Di,x,8,2,10",
  ]) else panic("they should share a table")
  expect students(table) == ["Di", "Bo", "Ada", "Cy"]
  expect class_words.crash_warnings(table).map(warning => Text(warning.cut_text(": over").0)) == [
    "Bo: Check the 1 s run on 2 processors",
    "Ada: Check the 2 s run on 2 processors",
    "Cy: Check the 0.1 s run on 1 processor",
  ]
}

test "rows go by the speedup that the limit leaves, and by name if it leaves none" {
  runs = [
    "Ada,x,8,2,100",
    "Ada,x,8,4,60",
    "Bo,x,8,2,100",
    "Bo,x,8,4,50",
    "Cy,x,8,2,100",
    "Cy,x,8,4,55",
    "Cy,x,8,8,25",
  ]

  expect students(class_tables(runs, 8)[0]) == ["Cy", "Bo", "Ada"]
  expect students(class_tables(runs, 7)[0]) == ["Bo", "Cy", "Ada"]
  expect students(class_tables(runs, 1)[0]) == ["Ada", "Bo", "Cy"]
}
