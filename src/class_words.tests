import ./helpers { class_tables }
import ./scaling { Limit }

test "a table's second line names the limit, even if no row was brought down" {
  (limit, words): (Limit, Str) = each((1, "1 processor"), (1024, "1,024 processors"))
  expect subtitle(class_tables(["Ada,x,8,1,10", "Ada,x,8,2,10"], limit)[0])
    == "Baseline: 1 processor. Target: 80% efficiency. Limit: {words}."
}
