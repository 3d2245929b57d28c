# Parallel Speedup Plots

`speedup` tells a student how many processors are worth using. It reads timing runs and sorts them
into experiments: strong scaling, with a fixed total size, and weak scaling, with a fixed size per
processor. For each one it prints a report, and saves an SVG chart of speedup and efficiency that
marks where adding processors stops paying. An instructor can also set a whole class side by side.

## Charting your runs

Build the command from this folder.

    stet release -o out/speedup

Put your timings in a CSV file, with a row for each run. In this made-up one, Bo ran the same problem
on four processor counts, and tried the largest three times.

    $ cat examples/class/Bo.csv
    size,processors,seconds
    1000,1,200
    1000,2,101
    1000,4,52
    1000,8,27
    1000,8,28
    1000,8,33

Give the file to the command.

    $ out/speedup examples/class/Bo.csv
    Strong scaling, total size 1,000
    Processors  Runs  Seconds  (range)  Speedup  (range)      Efficiency  (range)
             1     1      200              1.00                   100.0%
             2     1      101              1.98                    99.0%
             4     1       52              3.85                    96.1%
             8     3       28  (27-33)     7.14  (6.06-7.41)       89.2%  (75.7%-92.5%)  recommended
    Use 8 processors: speedup 7.14 at 89.2% efficiency, for a target of 80%.
    That's the largest count that was run, so more may still pay.
    The median on 8 processors met the target, but the slowest repeat didn't (75.7%).
    Baseline: 1 processor, median 200 s.
    Serial share: 0.0% of the time on 1 processor. The model is within 0.0% of every median.
    Shares from 0.0% to 2.4% fit about as well.
    Model: 0 s serial and 200 s divisible at the baseline, and 1 s of communication for each doubling.
    Chart: plots/bo-strong-1000.svg

Bo should use 8 processors, which is the fastest count that was at least 80% efficient. Open the chart
in a browser to see the same figures against the ideal line and the fitted model.
examples/workshop.csv is a larger file to try, with several students and both kinds of scaling.

## Options

| Option | What it does |
|-|-|
| `FILE...` | It names one or more files of runs, or `-` for standard input. |
| `-e`, `--efficiency PERCENT` | It sets the target, from 1 to 100 with at most one decimal place. The default is 80. |
| `--limit COUNT` | It sets the most processors to recommend, as a whole number from 1 up. There's no limit by default. |
| `-o`, `--out FOLDER` | It says where the charts go. The default is `plots`. |
| `--by COLUMN` | It also keeps runs apart by a column such as `machine`. It can be repeated. |
| `--summary` | It gives class tables and charts in place of each experiment's own. |

The command exits with 1 if a row is bad or there's nothing to compare, with 2 for a wrong option or a
file that can't be read or is given twice, and with 3 if a chart or the report can't be written. If
the report's reader goes away, as with `| head`, it ends quietly with 141.

## Reading the report

The **baseline** is the smallest count that was run in the experiment. Below, `b` is that count, and
`T(p)` is the median time on `p` processors.

| | Speedup | Efficiency | Model of `T(p)` |
|-|-|-|-|
| Strong | `T(b) / T(p)` | speedup ÷ `p/b` | `serial + divisible · b/p + communication` |
| Weak | `p/b · T(b) / T(p)` | speedup ÷ `p/b` | `serial · p/b + divisible + communication` |

- A **range** runs from the slowest repeat to the fastest, each against the baseline's median.
- The **recommended count** has the greatest speedup of the measured counts whose median met the
  target, within any limit. A tie goes to the smallest, and the model has no say.
- A count is **questioned**, straight after the recommendation, if its fastest run is over 200%
  efficient, since that run may have crashed. It still counts in every figure, so remove its row if
  it did. The plots draw it where 200% would be, with an arrow.
- One slow repeat of the baseline can flatter every count. So if a recommended count above the
  baseline would miss the target against the **baseline's fastest repeat**, the report and its chart
  say so just before the "Baseline" line, and a class row says `baseline varies`. The figures and the
  advice stay as they are.
- The **serial share** is `serial / (serial + divisible)`. The model is fitted to the medians by
  least squares on relative errors, with no negative part, and needs three counts. Communication
  grows from the baseline with `log2(p/b)` or, for strong scaling if that fits better, with `p - b`.
  In weak scaling, a fixed serial part can't be told from divisible work, so it isn't in the share or
  its range.
- The **shares that fit about as well** are those of any model whose sum of squared relative errors
  is at most twice the closest model's, plus 0.001. In strong scaling that's with either growth of
  communication, which can stand in for serial work. This isn't a confidence interval: it ignores how
  much the repeats differ, and gives no odds that the true share is inside.

## Comparing a class

    $ out/speedup examples/class/*.csv --summary
    Strong scaling, total size 1,000
    Baseline: 1 processor. Target: 80% efficiency.
    Student  Use  Seconds  Speedup  Efficiency  Serial share  (range)
    Bo         8       28     7.14       89.2%          0.0%  (0.0%-2.4%)   more may pay, slowest repeat missed
    Ada        4       29     3.52       87.9%          2.5%  (0.0%-5.8%)
    Cy         1       60     1.00      100.0%         26.7%  (5.7%-42.6%)  rough fit
    Chart: plots/class-strong-1000-from-1.svg

**Speedup flatters a slow program, so read the seconds too.** Each speedup is over that student's own
baseline. Bo's is twice Ada's, but Bo's program needs eight processors to do what Ada's does on four.

Experiments share a table just when their `--by` values, kind, exact size and baseline count are all
equal. A row has the recommended count, its median's figures, and notes on what the student's own
report would say. Rows go by speedup, but those with a questioned run come last. The chart has a small
efficiency plot for each row, all on the same axes.

## Limiting the processors

`--limit` brings a recommendation that's over it down to the best count within it, which is still one
that was run and met the target. With `--limit 6`, Bo is told to use 4. The report and the chart then
say "The limit is 6. Without it, the count would be 8." in place of whether more pays, and a class row
says `limited from 8`. If the advice is already within the limit, they don't change.

If every count is over the limit, the report and the chart say that there's none to recommend, and a
class table has `none` under "Use". That isn't a failure. Counts over the limit always stay in the
tables, the plots, the fit and the "Check" sentences, and the region that stops paying doesn't move.

## The files of runs

A file needs the columns `size`, `processors` and `seconds`. The size is the total work as a whole
number, so for a grid, give its number of cells and not its side. Decimals need a point. A `student`
column can say whose each run is, and a file without one is one person's.

Each file has its own heading and layout, and a named student's runs join across files. With several
files or `--summary`, a file with no `student` column gives its student its name, without folder or
last extension, or `-` for standard input. If another file's student would be called that too, the
path is used as it was given.

**Every row counts, even if it's handed in twice,** as in a copy of a file. The report then ends with
a line such as this, which is about three of the five rows in new.csv.

    Check new.csv: runs that are also in old.csv are counted again (3 of 5).

A row is among them if an earlier file has the same named student, `--by` values, size, count and
time, and it's put down to the first such file. Each such pair of files gets a line, in the order of
the later file and then the earlier.

If any file is refused, each such file's first fault is reported and nothing is saved. Besides a
plainly bad row, these three are refused.

- **A size or count is doubtful** if a spreadsheet may have reformatted it. That's one with fewer
  digits after its point than its exponent, as in `1.5e6`, or with just three digits after a point and
  no exponent, as in `1.000`. `1e6`, `1000.0` and `1.024e3` are read.
- **Stray quotes** or ditto marks (`"`) make one cell of the rows between them. So a quoted cell or
  heading of several lines is refused, at its row's first line, if any piece of it could be a size,
  count or time. Only line breaks and the file's own separator cut it into pieces. This also refuses a
  real note with a number on its own, so add a word to that, or keep it to one line.
- **A likely student column** is one whose heading is `name` or contains `student`, in a file with no
  `student` column. The file is refused at the line where one has a second value, blanks aside.
  Rename the column `student`, or pass any likely column to `--by`.

## The charts' names

A chart's name begins with the student's or, with no `student` column, with the file's, so
`week 1/Ada Lovelace.csv` gives `ada-lovelace-strong-1000.svg`. One command's charts never replace each
other, but **a later command replaces a chart of the same name without saying so.** A name doesn't
have the target or the limit, so an earlier report can end up pointing to other advice, and a class
chart's name doesn't say which class it is. Give each such command its own `--out`.

Two files' charts of the same kind and size can collide too. Chart them together, or into different
folders, in any of these cases.
- They have the same name apart from folder or extension, as `ada/runs.csv` and `bo/runs.csv` do.
- They have the same student, or one is named as a student in the other is.
- Their names are spelled alike in a chart's name, which keeps only letters and the digits 0 to 9, in
  lower case, from the first 80 bytes of the name and any `--by` values. That drops Devanagari's vowel
  signs, so `दीप` and `दीपा` collide.
- They have no `student` column, and come by standard input or have no letter or digit in their names.

A chart never replaces an input that's named or comes by a plain `< FILE`. After a pipe, `<>` or an
earlier read, the command can't tell the file, or that it's given twice. So
`cat strong-1000.svg | speedup - --out .` can lose the runs in that file.

## What it can't catch

**Some mistyped numbers are believed.**
- A decimal comma can pass as a separator. If rows leave out a fourth column, `1000,1,2,9` is read as
  2 s and not 2.9 s.
- A time of `1.204` is always a little over a second, even if 1,204 was meant.
- A size or count that was rounded to one digit, as in `1E+06`, is read, so different sizes can become
  one experiment.
- Stray quotes get through if every number between them is mistyped too, as in `70s`.

**Students can be pooled or split.**
- Names go unnoticed under a heading such as `who` or `full name`, and so does a student whose name is
  blank in a likely column. The report names the ignored columns, but a chart doesn't.
- It can't tell whether the column that `--by` names keeps every student apart.
- Writing `same` or `-` for "as above" pools people's runs under that name.
- Names that look the same can be two students, as `José` is with its accent typed as one character
  and as two.

**Some repeated rows aren't pointed out.**
- It misses a row that's repeated within one file, or whose time was rounded or name respelled in
  between, and files with no `student` column take no part.
- It can't tell a repeat from two real runs with the same time, so it names those too.

**Some bad runs aren't questioned.**
- A crashed baseline goes unnoticed if it was run only once, or if its median is a crashed run's.
- A crash on many processors can be under 200% efficient, and then its count can be recommended with
  no "Check" sentence.
- A baseline that was slow every time, or was run only once, isn't doubted.
- It can't tell whether the baseline's slow repeat or its fast one is the odd one out, so after a run
  that hung, the "Check" sentences may name the good runs.

## What's proved

Each step from the runs to the advice is proved on its own. The proofs take every row as a real run,
and they don't rule out the command crashing.

**The runs are sorted correctly.**
- Joining files loses no run, and changes no run's size, count, time, `--by` values or named student.
  A file with no `student` column is a student of its own, even if another has the same name.
- A named student's run that an earlier file has too is always found, and put down to the first such
  file. No other pair of files is named, and each pair's paths and numbers of rows are exact.
- Each run is in exactly one pool of repeats, whose student, `--by` values, size and count are equal.
- An experiment has all the runs, and only those, of one student and one set of `--by` values with
  exactly the same total size or size per processor, on at least two counts. Every such experiment is
  found, and a run is set aside as "Not charted" just when it's in none.
- Every experiment is in exactly one class table, unchanged. Two share a table just when their `--by`
  values, kind, exact size and baseline count are all equal.

**The figures come from real runs.**
- A count's median is its middle repeat, or halfway between the middle two. Its fastest and slowest
  times are real repeats, and no repeat lies outside them.
- The baseline was measured, and nothing in its experiment used fewer processors.
- There's a warning for each count that has a run over 200% efficient, and for no other.

**The recommended count is sound,** in an experiment's own report or a class table.
- It was measured. Its median met the target, with no rounding, and so did at least half its repeats.
- No count within the limit that met the target had a greater speedup, and every smaller count had
  less. In weak scaling that's the scaled speedup, so a smaller count may take less time.
- It's never over the limit, and there's none just when every count is. If the count that's best
  without a limit is within the limit, it's the one recommended.
- It's doubted just when it's above the baseline and its median would miss the target against any of
  the baseline's repeats. The sentence is then among those that the report and the chart are given.
- Choosing it leaves the runs alone, and gives the same serial share and range whatever the limit.

**The whole command keeps three rules.**
- The advice behind every report, class table and chart was worked out for the given `--limit`.
- No chart is saved until every file has been read and accepted.
- One command never saves two charts under the same name, even ignoring case.

## What's only tested

Everything else is only tested. That includes reading the files, passing the runs and the target from
step to step, making a path from a chart's name, and the wording, order and drawing of the answers.
That a chart doesn't replace an input is checked before each save.

- **Reading.** Generated files in each layout are read back exactly, or refused at the bad line. They
  include ditto marks, notes of several lines and the three refusals above.
- **The report.** The whole command is compared with a slow model on generated files, with and without
  a limit. Another test shows that a limit changes only the advice, and not a byte if that's within it.
- **A class.** Generated classes' names, summaries and small plots are compared with each student's
  own report, and the lines on repeated runs with a slow model. Examples cover the rarer clashes of
  names, and where the small plots' bars and ideal line are.
- **The charts.** An experiment's marks are read back against the axes' labels, and compared with
  generated timings. Examples cover the fitted curve and the legend. Words are measured against the
  page's edges, and on a class chart against each other, by a table of the font's widths. No test
  renders the picture.
- **The fit.** Known models are recovered from their timings, and on noisy runs a slow search finds no
  closer one. A separate calculation checks the worst miss and the range of shares.
- **The charts' names.** Generated files are charted one after another into one folder, and each report
  has to point to its own charts at the end.
- **The command.** Examples and scripts cover the exit codes, a file given twice, and a million runs.
