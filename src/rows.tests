import ./sheet_writer { problem }
import ./sheets { parse }

test "tabs and semicolons separate cells too, and empty rows are skipped" {
  text = "size,processors,seconds\n8,2,3\n\n,,\n8,2,4\n".replace(",", each(",", "\t", ";"))
  expect parse(text, []).runs.map(run => run.nanoseconds) == [3_000_000_000, 4_000_000_000]
}

test "a line of spaces is an empty row, and so is one above the header" {
  file = "size,processors,seconds\n8,2,3\n"
  text: Text = each("{file} \n", ",,\n{file}")
  expect problem(text) == "accepted"
}

test "tabs that line up the cells, or commas in a heading, aren't taken for the separator" {
  text: Str = each(
    "size,\tprocessors,\tseconds\n8,\t1,\t10\n",
    "size\tprocessors\tseconds\tflags, such as -O2, -g, -Wall, -flto\n8\t1\t10\t-O2,-g\n",
  )

  expect problem(text) == "accepted"
}
