# Parallel Speedup Plots

`speedup` reads students' timing runs and sorts them into experiments: strong scaling, with a fixed
total size, and weak scaling, with a fixed size per processor. For each it prints a table and saves
an SVG of speedup and efficiency, with ranges, the ideal line, a fitted model, the recommended
processor count and the region where adding more stops paying. With `--summary` it sets a whole
class's results side by side instead.

## Running it

    stet release -o out/speedup
    out/speedup examples/workshop.csv
    out/speedup examples/workshop.csv --efficiency 60 --out plots/relaxed

| Option | Meaning |
|-|-|
| `FILE...` | One or more files of runs, or `-` for standard input. |
| `-e`, `--efficiency PERCENT` | The target, from 1 to 100 with at most one decimal place. It's 80 by default. |
| `--limit COUNT` | The most processors to recommend, as a whole number from 1 up. There's no limit by default. |
| `-o`, `--out FOLDER` | Where the charts go, as in `ada-strong-1000000.svg`. It's `plots` by default. |
| `--by COLUMN` | Also keeps runs apart by this column, such as `program` or `machine`. It can be repeated. |
| `--summary` | Gives class tables and charts in place of each experiment's own. |

A file is CSV with a row for each run. Repeat a row's size and count to get a range.

    student,size,processors,seconds
    Ada,1000000,1,119.5
    Ada,1000000,2,62.1
    Ada,1000000,2,60.4
    Ada,2000000,2,126.8

`student` is optional. `size` is the total amount of work as a whole number, so for a grid, give its
number of cells and not its side. The timings in examples/ are made up.

A file with no `student` column is one person's. A column there is a **likely student column** if its
heading is `name` or contains `student`, and the file is refused at the line where such a column has
a second value, blanks aside. Rename the column `student`, or pass any likely column to `--by`. This
can't catch names under another heading, such as `who` or `full name`, or a student whose name is
left blank. Nor can it tell whether the column that `--by` names keeps every student apart.

A size or count that a spreadsheet may have reformatted is a bad row. That's one with fewer digits
after its point than its exponent, as in `1.5e6`, or with just three digits after a point and no
exponent, as in `1.000`. `1e6`, `1000.0` and `1.024e3` are read. This can't catch a number that was
rounded to one digit, as in `1E+03`, and a time of `1.204` is always a little over a second.

Two stray quotes or ditto marks (`"`) make one cell of all the rows between them. So a quoted cell or
heading of several lines is refused, at the line where its row starts, if any piece of it between the
file's separators or line breaks could be a size, count or time. Other notes of several lines are
read. This can't catch stray quotes if every number between them is mistyped too, as in `70s`. It
also refuses a real note with a number on its own, so add a word to that, or keep it to one line.

A chart's name begins with the student's. If a named file has no `student` column, it begins with the
file's name, without its folder or last extension, so `week 1/Ada Lovelace.csv` gives
`ada-lovelace-strong-1000.svg`. One command's charts never replace each other. But if you chart two
files one at a time, their charts of the same kind and size can collide, and the later one then
replaces the earlier. Chart them together, or give each its own `--out`, if:
- they have the same name in different folders or with different extensions, as `ada/runs.csv` and
  `bo/runs.csv` do
- they have the same student, or one is named as a student in the other is
- the names are spelled alike in a chart's name, which keeps only letters and the digits 0 to 9, in
  lower case, from the first 80 bytes of the name and any `--by` values
- they have no `student` column, and come by standard input or have no letter or digit in their names.

It exits with 1 if a row is bad or there's nothing to compare, with 2 for a wrong option or a file
that can't be read or is given twice, and with 3 if a chart or the report can't be written. If the
report's reader goes away, as with `| head`, it ends quietly with 141.

## A whole class

    $ out/speedup examples/class/*.csv --summary
    Strong scaling, total size 1,000
    Baseline: 1 processor. Target: 80% efficiency.
    Student  Use  Seconds  Speedup  Efficiency  Serial share  (range)
    Bo         8       28     7.14       89.2%          0.0%  (0.0%-2.4%)   more may pay, slowest repeat missed
    Ada        4       29     3.52       87.9%          2.5%  (0.0%-5.8%)
    Cy         1       60     1.00      100.0%         26.7%  (5.7%-42.6%)  rough fit
    Chart: plots/class-strong-1000-from-1.svg

**Speedup flatters a slow program, so read the seconds too.** Each speedup is over that student's own
baseline. Bo's is twice Ada's, but Bo's program takes twice as long on one processor, and needs eight
to do what Ada's does on four.

Experiments share a table just when their `--by` values, kind, exact size and baseline count are all
equal. A row has the recommended count and its median's figures, and ends with notes on what the
student's own report would say. Rows go by speedup, but those with a questioned run come last. The
chart has a small efficiency plot for each row, all on the same axes. Leave out `--summary` to get
each student's own report and charts. A class chart's name doesn't say which class it is, so give
each class its own `--out`.

Each file has its own heading and layout, and a named student's runs join across files. A file with
no `student` column is one student's, who's called by its name without folder or last extension, or
`-` for standard input. If another file has a student who'd be called that too, the path is used
instead, as in `ada/runs.csv`. If any file is refused, each such file's first fault is reported and
nothing is saved.

**Every row counts, even if it's handed in twice,** but the report or summary then ends with lines
such as:

    Check new.csv: runs that are also in old.csv are counted again (3 of 5).

That's three of the five rows in `new.csv`. A row is among them if an earlier file has the same named
student, `--by` values, size, count and time, and it's put down to the first such file. There's a
line for each such pair of files, in the order of the later file and then the earlier. This can't
catch a row that's repeated within one file, or whose time was rounded or name respelled in between,
and files with no `student` column take no part. Two real runs with the same time are named too.

## When only so many processors can be booked

    $ out/speedup examples/class/*.csv --summary --limit 4
    Strong scaling, total size 1,000
    Baseline: 1 processor. Target: 80% efficiency. Limit: 4 processors.
    Student  Use  Seconds  Speedup  Efficiency  Serial share  (range)
    Bo         4       52     3.85       96.1%          0.0%  (0.0%-2.4%)   limited from 8
    Ada        4       29     3.52       87.9%          2.5%  (0.0%-5.8%)
    Cy         1       60     1.00      100.0%         26.7%  (5.7%-42.6%)  rough fit
    Chart: plots/class-strong-1000-from-1.svg

A recommendation that's over `--limit` comes down to the best count within it. That's still one that
was run and met the target, so `--limit 6` gives Bo 4 too. Bo's own report and chart then say "The limit
is 6. Without it, the count would be 8." in place of whether more pays. Ada's and Cy's don't change.

If every count that was run is over the limit, the report and the chart say that there's none to
recommend, and a class table has `none` under "Use". That isn't a failure.

The limit changes only the advice. Counts over it stay in the tables, the plots, the fit and the
"Check" sentences, and the region that stops paying stays where it was.

## Reading the results

The **baseline** is the smallest count that was run in the experiment. With `b` processors there,
and `T(p)` the median time on `p`:

| | Speedup | Efficiency | Model of `T(p)` |
|-|-|-|-|
| Strong | `T(b) / T(p)` | speedup ÷ `p/b` | `serial + divisible · b/p + communication` |
| Weak | `p/b · T(b) / T(p)` | speedup ÷ `p/b` | `serial · p/b + divisible + communication` |

- A **range** runs from the slowest repeat to the fastest, each against the baseline's median.
- The **recommended count** has the greatest speedup of the measured counts that met the target and
  are within any limit. The model has no say in it.
- A count is **questioned**, straight after the recommendation, if its fastest run is over 200%
  efficient, since that run may have crashed. It still counts in every figure, so remove its row if
  it did. The plots draw it where 200% would be, with an arrow. A crashed baseline that was run only
  once goes unnoticed, since it's 100% efficient by definition, and so does one whose median is a
  crashed run's.
- One slow repeat of the baseline can flatter every count. So if the recommended count isn't the
  baseline, and its median would miss the target against the **baseline's fastest repeat**, the report
  and its chart say so, just before the "Baseline" line, and a class row says `baseline varies`. The
  figures and the advice stay as they are. This can't catch a baseline that was slow every time, or
  was run only once, and can't tell whether the slow repeat or the fast one is the odd one out.
- The **serial share** is `serial / (serial + divisible)`. The model is fitted to the medians by
  least squares on relative errors, with no negative part, and needs three counts. Communication
  grows from the baseline with `log2(p/b)` or, for strong scaling if that fits better, with `p - b`.
- The **shares that fit about as well** run from the lowest to the highest share of any model whose
  sum of squared relative errors is at most twice the closest model's, plus 0.001. In strong scaling
  that's with either growth of communication, which can stand in for serial work. This isn't a
  confidence interval: it takes no account of how much the repeats differ, and gives no odds that
  the true share is inside.
- In weak scaling the model's serial work grows with the size. A fixed serial part can't be told
  from divisible work there, so it isn't in the share or its range.

## What's proved, and what's tested

Each step from the runs to the advice is proved on its own. Reading the files, passing the runs and
the target from step to step, and printing or drawing the answers are only tested. The proofs also
take every row as a real run, so a row that's given twice, as in a copy of a file, is two runs.

**Sorting the runs**
- Joining files loses no run, and changes no run's size, count, time, `--by` values or named student.
- A named student's run that an earlier file has too is always found, and put down to the first such
  file. No other pair of files is named, and each pair's number of rows is exact. The lines' order,
  and printing them, are only tested.
- A file with no `student` column counts as a student of its own, even if another has the same name.
- Runs are pooled as repeats only if their student, `--by` values, size and count are all equal.
  Each run is in exactly one pool.
- An experiment has the runs of one student and one set of `--by` values, with exactly the same total
  size or exactly the same size per processor, on at least two counts. It has all of those runs, and
  no made-up ones.
- Every such experiment is found. A run is set aside as "Not charted" just when it's in none.
- Every experiment is in exactly one class table, unchanged. Two share a table just when their `--by`
  values, kind, exact size and baseline count are all equal.

**The figures**
- A count's median is its middle repeat, or halfway between the middle two. Its fastest and slowest
  times are real repeats, and no repeat lies outside them.
- The baseline was measured, and nothing in its experiment used fewer processors.
- There's a warning for each count that has a run over 200% efficient, and for no other.

**The recommended count,** in an experiment's own report or a class table
- It was measured. Its median met the target, with no rounding, and so did at least half of its
  repeats.
- No count within the limit that met the target had a greater speedup, and every smaller count had
  less. In weak scaling that's the scaled speedup, so a smaller count may take less time.
- It's never over the limit. There's no recommendation just when every count that was run is over it.
- If the count that's best without a limit is within the limit, it's the one recommended.
- It's doubted just when it's above the baseline and its median would miss the target against any of
  the baseline's repeats. The sentence is then among those that the report and the chart are given.
  Its wording and place, and the note in a class row, are only tested.
- Choosing it leaves the experiment's runs alone, and gives the same serial share and range whatever
  the limit. That the limit changes no figure anywhere else in the command is only tested.

**The whole command**
- The advice behind every report, class table and chart was worked out for the given `--limit`.
- No chart is saved until every file has been read and accepted.
- One command never saves two charts under the same name, even ignoring case. Making a path from the
  name is only tested.

The proofs don't rule out the command itself crashing. The rest is only tested:

| Only tested | How |
|-|-|
| Reading the file | Generated files in each layout are read back exactly, or refused at the bad line. Those with runs inside stray quotes, ditto marks for names, or sizes or counts in a doubtful form have to be refused. So do those with a second value in a likely student column, unless something keeps the students apart. Generated notes of several lines have to be refused just when a piece could be a figure. |
| That all the runs and the chosen target reach the proved code, that every experiment and left-over run reaches the report once, with the right figures and warnings, and that each experiment's chart is saved | The whole command is compared with a slow model, on generated files, with and without a limit. |
| That a limit changes only the advice | On generated files, reports and plots are compared with those that have no limit. Where the recommendation is within it, they have to be the same byte for byte. |
| What students are called, that every file's runs reach the proved code, and a summary's order, figures and notes | On generated classes, the report and the summary are compared with each student's own report, by a slow model, with and without a limit. Examples cover the rarer clashes of names. |
| The lines on runs that are counted again | On generated files that share runs, or nearly do, the paragraph is compared with a slow model. |
| What a class chart shows | On generated classes, each plot's name, axes, dots, arrows, target line and recommendation are read back and compared with the student's own report. Examples cover where the bars and the ideal line are. Words and frames are measured against each other and the page's edges, for thirty students and for generated ones. |
| What an experiment's chart shows | Dots, bars, arrows, the ideal and target lines, the recommendation and the region that stops paying are read back against the axes' labels, and compared with generated timings. Each processor label has to be a count that was run. Examples cover the fitted curve and the legend. Titles and processor labels are measured against the page's edges, by a table of the font's widths. No test renders the picture. |
| The fit and the serial share | Known models are recovered from their timings. On noisy runs, a slow search finds no closer model, and the worst miss is worked out again. Examples lie on both sides of the 10% limit. |
| The range of shares | On generated timings it has to contain the share. By a separate calculation, both of its ends have to fit about as well, and no share that's tried outside it may. |
| The charts' names | Generated files are charted one after another into one folder, and each report has to point to its own charts at the end. |
| Exit codes, refused files, a file given twice, and a million runs | Examples, and scripts that run the built program. |

That a chart doesn't replace an input is checked at run time, before each save. For standard input
that takes a plain `< FILE`: after a pipe, `<>` or an earlier read, the command can't tell the file,
and so can't tell that it's given twice either.
