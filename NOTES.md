# Notes

## Rules that must always hold
1. My figures come only from my own runs of the same experiment: exactly the same total size, or
   exactly the same size per processor. Runs from a file with no student column are never pooled with
   another file's.
2. In a summary, every experiment is in exactly one table, beside only those of the same `--by`
   values, kind, size and baseline. My figures there equal those of my own report.
3. Every number is measured against a count that I really ran, the smallest in the experiment, and
   the report and the chart name it. A single-processor run is never made up.
4. The count that I'm told to use is one that I measured, and it met the target. I'm never told to
   use more processors when fewer did as well.
5. I'm never told to use more processors than the limit, and the limit changes only the advice. Each
   count's figures, the serial share and its range are the same as without it.
6. None of my runs is dropped silently. It's counted in an experiment, or listed as having nothing
   to be compared with, or the file is refused with its line number.
7. A size or count in either doubtful form, as `1.5e6` and `1.000` are, is never used.
8. A named student's run is never counted again from another file without my being told.
9. A run that's over 200% efficient is never used without its count being questioned, in the report
   and on the chart.
10. I'm told whenever my recommended count, above the baseline, misses the target against the
    baseline's fastest repeat.
11. The range of serial shares always contains the share, and leaves out no share that fits about as
    well, beyond rounding.
12. Every chart shows the ideal line, the ranges and the recommendation, or that the limit leaves
    none. No chart is saved over an input or over another from the same command.

## Other rules
These are the ones that neither SPEC.md nor README.md gives.

**Reading a file**
- The file is UTF-8, with lines that end in LF or CR LF.
- Commas, tabs, semicolons or bars separate the cells, whichever separates the required headings.
- Headings ignore case, and messages give them in lower case. Spaces around a cell's text are
  dropped, but a space outside a cell's quotes is refused.
- A row with nothing but spaces and separators is skipped, even above the header. Any other with too
  few or too many cells is refused.
- Sizes, counts and `--limit` are whole numbers from 1 to 9.2e18, and the limit has to be written in
  digits. Times are from 1e-9 to 9.2e9 seconds, and are rounded to the nanosecond.
- In a quoted cell or heading, a lone CR is a line break too. A piece of one could be a size, count
  or time if it's a number in either range, even in a doubtful form, so `0` couldn't.
- A student or `--by` cell is refused if it's blank or a ditto mark: a quote of any kind, with no
  letter or digit. Anything else is a name, even `-` or `same`.
- Names match exactly, so `Ada` and `ada` are two students. They're two values in a likely student
  column too, where a ditto mark is another.
- Any column that isn't used is named in the report, by its position if it has no heading. An empty
  column with no heading isn't. `--by ''` uses the first column that has no heading.

**Several files**
- A file's student also goes by its path if its name is the path that another's goes by. If even the
  path is another's name, as with a file `ada` and a student `ada`, both keep it and stay apart.
- A message about one of several files begins with its path, after `speedup: ` if it's an error. Such
  messages come in the files' order, with no blank line between. If several are refused, the exit
  code is 2 if any couldn't be read or was given twice, by whatever paths, and otherwise 1.
- Runs that are counted again are matched by value, so `52` and `52.0` are one time, and ignored
  columns have no say. Their paragraph comes after the ignored columns, gives paths as they were
  given, and is printed even if there's nothing to compare. No chart has it.

**Figures and advice**
- One run can be in both a strong and a weak experiment.
- A size per processor needn't be whole: 1,000 on 3 and 2,000 on 6 are one experiment.
- Efficiency is shown rounded down, so a count that missed the target never seems to reach it. "Over
  200%" is exact, so a run that's shown as 200.0% may be questioned.
- A count that was run once has no range.
- If the slowest repeat at the recommended count misses the target, the report, the experiment's own
  chart and a class table say so. That and the doubt about the baseline's fastest repeat are of the
  count within any limit, so neither is given if the limit leaves none.
- If no larger count is both faster and on target, the baseline is recommended, and called that.
  If it's the limit that brings the advice down to the baseline, its figures are given instead.

**The fit**
- The serial share is of the time at the actual baseline, and says so. It isn't comparable with a
  share that has another baseline.
- In the report and on the chart, every serial share is followed by its range, and in weak scaling
  then by a reminder that only serial work that grows with the size is shown. A class table has the
  reminder once, under its rows.
- A fit is called unreliable if it misses a median by over 10%, and rough if it has only three
  counts. If the closest model is all communication, no serial share is given.
- In weak scaling, communication that grows in step with the count is counted as serial work, since
  the timings can't tell the two apart.

**Class tables**
- Tables are sorted by `--by` values, kind, exact size and baseline in turn, smallest first and
  strong before weak. `--by` values sort as text, so `threads 16` comes before `threads 2`.
- Rows go by the recommended count's exact speedup, greatest first, and then by name. A table's
  "Check" sentences are in the rows' order.
- With a limit, every table's second line names it, even if no row was brought down. If it leaves no
  count, the rows have no figures for one, and go by name in place of speedup.
- A row ends with whichever of these its own report would justify, in this order: `may have crashed`,
  `limited from 8` or else `more may pay`, `slowest repeat missed`, `baseline varies`, and
  `unreliable fit` or `rough fit`.

**Charts**
- The "stops paying" region starts at the count that would be recommended without a limit. If the
  limit leaves no count, none is marked.
- A count with repeats has a bar on both plots. A dot's tooltip has the measured figure, even if the
  dot is drawn at 200%.
- On a chart that questions a run, the fitted curve is held to 200%. On any other it's drawn as
  fitted, even above 200%.
- The processor axis is labeled only with counts that were run, never rounded. Where labels would
  overlap some are left out, but not the recommended count's. The count that a limit ruled out
  is the next to be kept.
- A chart's title wraps to fit the page, and a word that's longer than a line is cut short. The
  report has it in full. The page widens for the label of a very large count.
- A class chart's plots are in the rows' order. Each is labeled with its own student's counts, and
  has no fitted curve or shading. Nothing overlaps or is off the page, and a long name takes more
  lines, so that none is cut short there.
- When two of a command's charts would have names that are alike, the later one ends in `_2`, and so
  on. Other files in the folder stay, including charts of experiments that are no longer in the file.
