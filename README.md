# Parallel Speedup Plots

`speedup` reads students' timing runs and sorts them into experiments: strong scaling, with a fixed
total size, and weak scaling, with a fixed size per processor. For each it prints a table and saves
an SVG of speedup and efficiency, with ranges, the ideal line, a fitted model, the recommended
processor count and the region where adding more stops paying.

## Running it

    stet release -o out/speedup
    out/speedup examples/workshop.csv
    out/speedup examples/workshop.csv --efficiency 60 --out plots/relaxed

| Option | Meaning |
|-|-|
| `FILE` | The runs, or `-` for standard input. |
| `-e`, `--efficiency PERCENT` | The target, from 1 to 100 with at most one decimal place. It's 80 by default. |
| `-o`, `--out FOLDER` | Where the charts go, as in `ada-strong-1000000.svg`. It's `plots` by default. |
| `--by COLUMN` | Also keeps runs apart by this column, such as `program` or `machine`. It can be repeated. |

The file is CSV with a row for each run. Repeat a row's size and count to get a range.

    student,size,processors,seconds
    Ada,1000000,1,119.5
    Ada,1000000,2,62.1
    Ada,1000000,2,60.4
    Ada,2000000,2,126.8

`student` is optional. `size` is the total amount of work as a whole number, so for a grid, give its
number of cells and not its side. The timings in examples/workshop.csv are made up.

It exits with 1 if a row is bad or there's nothing to compare, with 2 for a wrong option or a file
that can't be read, and with 3 if a chart or the report can't be written.

## Reading the results

The **baseline** is the smallest count that was run in the experiment. With `b` processors there,
and `T(p)` the median time on `p`:

| | Speedup | Efficiency | Model of `T(p)` |
|-|-|-|-|
| Strong | `T(b) / T(p)` | speedup ÷ `p/b` | `serial + divisible · b/p + communication` |
| Weak | `p/b · T(b) / T(p)` | speedup ÷ `p/b` | `serial · p/b + divisible + communication` |

- A **range** runs from the slowest repeat to the fastest, each against the baseline's median.
- The **recommended count** has the greatest speedup of the measured counts that met the target.
  The model has no say in it.
- The **serial share** is `serial / (serial + divisible)`. The model is fitted to the medians by
  least squares on relative errors, with no negative part, and needs three counts. Communication
  grows from the baseline with `log2(p/b)` or, for strong scaling if that fits better, with `p - b`.

## What's proved, and what's tested

These are proved of the runs once they've been read:
- Runs are pooled as repeats only if their student, `--by` columns, size and count are all equal,
  and none is lost.
- An experiment has runs of only one student and one set of `--by` values, with exactly the same
  total size or exactly the same size per processor. It has all of those runs, and no made-up ones.
  Every such experiment is found, and a run that's in none is set aside to be listed.
- The baseline was measured, and nothing in its experiment used fewer processors.
- The recommended count was measured, and its median met the target, in exact arithmetic. No count
  that met the target was faster, and every smaller count was slower.

Reading the file, taking the median and the range, the speedup figures, the fit, the file names, and
everything about how the results are printed and drawn are only tested. The tests compare the whole
command with a slow model on generated files, recover known models from their timings, check where
the charts' marks land, and run the built program on a million runs.
