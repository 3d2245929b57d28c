# Notes

## Open questions about the spec
- **Which separators cut a quoted cell of several lines into pieces?** Only the file's own, so a note
  with the line `1,2,3` is read in a file of semicolons. The alternative is all four, which would
  also catch a hidden row that was typed with the wrong one, and would refuse more real notes.
- **Should a quoted cell of several lines be refused if its only numbers are mistyped?** Under
  `size,processors,note,seconds`, the rows `1000,2,",70s` and `1000 4,",40` are read as 40 s on 2
  processors. That goes against the aim of rules 3 and 5, but the cell can't be told from a note such
  as "reran at 5 pm", which has to be read. So it's read, and README.md says so.

## Rules that must always hold
1. My runs are only compared with my own runs of the same experiment: exactly the same total size,
   or exactly the same size per processor.
2. Every number is measured against a count that I really ran, the smallest in the experiment, and
   the report and the chart name it. A single-processor run is never made up.
3. The count that I'm told to use is one that I measured, and it met the target.
4. I'm never told to use more processors when fewer did as well.
5. None of my runs is dropped silently. It's counted in an experiment, or listed as having nothing
   to be compared with, or the file is refused with its line number.
6. Every chart shows the ideal line, the ranges and the recommendation, or that the limit leaves
   none. No chart is saved over an input or over another from the same command.
7. The range of serial shares always contains the share, and leaves out no share that fits about as
   well, beyond rounding.
8. A run that's over 200% efficient is never used without its count being questioned, in the report
   and on the chart.
9. A size or count in either doubtful form, as `1.5e6` and `1.000` are, is never used.
10. In a summary, every experiment is in exactly one table, beside only those of the same `--by`
    values, kind, size and baseline.
11. My results may stand beside other students', but my figures come only from my own runs, and
    equal those of my own report.
12. Runs from a file with no student column are never pooled with another file's.
13. I'm never told to use more processors than the limit.
14. The limit changes only the advice. Each count's figures, the serial share and its range are the
    same as without it.
15. A named student's run is never counted again from another file without my being told.
16. I'm told whenever my recommended count, above the baseline, misses the target against the
    baseline's fastest repeat.

## Other rules
- One run can be in both a strong and a weak experiment. An experiment needs two different counts.
- Different students' runs are never one experiment. A file with no `student` column is one person's.
  A named student's runs join across files, each of which has its own heading and layout.
- With several files or `--summary`, a file with no `student` column gives its student its name,
  without its folder or last extension, or `-` for standard input. If another file has a student
  who'd be called that too, even by their own path, the name is the path as given. If even
  that's another's name, as with a file `ada` and a student `ada`, both keep it and stay apart.
- With several files, a message about one begins with its path, after `speedup: ` if it's an error.
  Such messages come in the files' order, with no blank line between.
- Every refused file's first fault is reported. The exit code is 2 if any couldn't be read or was
  given twice, by whatever paths, and otherwise 1. A copy of a file is another file.
- Runs that are counted again are matched by value, so `52` and `52.0` are one time, and ignored
  columns have no say. Their paragraph comes after the ignored columns, gives paths as they were
  given, and is printed even if there's nothing to compare. No chart has it.
- A size per processor needn't be whole: 1,000 on 3 and 2,000 on 6 are one experiment.
- Headings ignore case, and spaces around a cell's text are dropped. Otherwise names match exactly,
  so "Ada" and "ada" are two students. A space outside a cell's quotes is refused.
- The file is UTF-8, with lines that end in LF or CR LF.
- Commas, tabs, semicolons or bars separate the cells, whichever separates the required headings.
  Decimals need a point.
- A row with nothing but spaces and separators is skipped, even above the header. Any other with too
  few or too many cells is refused.
- In a quoted cell or heading, a lone CR is a line break too. A piece of one could be a size, count
  or time if it's a number in either range below, even in a doubtful form, so `0` and `70s` couldn't.
- A student or `--by` cell is refused if it's blank or a ditto mark: a quote of any kind, with no
  letter or digit. Anything else is a name, even `-` or `same`.
- A likely student column's values are compared as names are, so `Ada` and `ada` are two, and a ditto
  mark is another. Messages give headings in lower case.
- Any column that isn't used is named in the report, by its position if it has no heading. An empty
  column with no heading isn't. `--by ''` uses the first column that has no heading.
- Sizes and counts are whole numbers from 1 to 9.2e18, and may be written as `1e6`. Times are from
  1e-9 to 9.2e9 seconds, and are rounded to the nanosecond.
- A bad row or a refused file stops the command before any chart is saved.
- Efficiency is shown rounded down, so a count that missed the target never seems to reach it.
- A count meets the target if its median does. If the slowest repeat at the recommended count
  doesn't, the report and the experiment's own chart say so, and so does a class table. The same
  goes for a miss against the baseline's fastest repeat. Both are of the count within any limit.
- Of the counts that meet the target and are within any limit, the one with the greatest speedup is
  recommended, and the smallest of those on a tie.
- If no larger count is both faster and on target, the baseline is recommended, and called that.
  If it's the limit that brings the advice down to the baseline, its figures are given instead.
- `--limit` is a whole number from 1 to 9.2e18, as a count is, but has to be written in digits.
- A limit that doesn't bring an experiment's recommendation down leaves its own report and chart as
  they are, even "more may still pay". One that does is named in place of the sentence on whether
  more pays, with the count that it would have been.
- The "stops paying" region starts at the count that would be recommended without a limit.
- If no count is within the limit, none is recommended or marked, nothing is said of a slowest
  repeat, and the exit code is 0. A class table's rows then have `none` under "Use" and no figures
  for it, and go by name in place of speedup.
- "Over 200%" is exact, so a run that's shown as 200.0% may be questioned.
- On a chart that questions a run, the fitted curve is held to 200%. On any other it's drawn as
  fitted, even above 200%.
- A dot's tooltip has the measured figure, even if the dot is drawn at 200%.
- A count that was run once has no range. Any other has a bar on both plots.
- The processor axis is labeled only with counts that were run, never rounded. Where labels would
  overlap some are left out, but not the recommended count's. The count that a limit ruled out
  is the next to be kept.
- A chart's title wraps to fit the page, and a word that's longer than a line is cut short. The
  report has it in full. The page widens for the label of a very large count.
- The serial share is of the time at the actual baseline, and says so. It isn't comparable with a
  share that has another baseline.
- In the report and on the chart, every serial share is followed by its range, and in weak scaling
  then by a reminder that only serial work that grows with the size is shown. A class table has the
  reminder once, under its rows.
- A fit is called unreliable if it misses a median by over 10%, and rough if it has only three
  counts. If the closest model is all communication, no serial share is given.
- In weak scaling, communication that grows in step with the count is counted as serial work, since
  the timings can't tell the two apart.
- A chart replaces an earlier one of the same name, but never an input, if that's named or comes
  by `< FILE`. Other files in the folder stay, including charts of experiments that are no longer
  in the file.
- When two charts' names would be alike, the later one ends in `_2`, and so on. The report gives
  each chart's path.
- Class tables are sorted by `--by` values, kind, exact size and baseline in turn, smallest first and
  strong before weak. `--by` values sort as text, so `threads 16` comes before `threads 2`.
- With a limit, every class table's second line names it, even if no row was brought down.
- A table's rows go by the recommended count's exact speedup, greatest first, and then by name. Those
  with a questioned run come after all the others. Its "Check" sentences are in the rows' order.
- A row ends with whichever of these its own report would justify, in this order: `may have crashed`,
  `limited from 8` or else `more may pay`, `slowest repeat missed`, `baseline varies`, and
  `unreliable fit` or `rough fit`.
- A class chart has a small efficiency plot for each row, in order, and all have the same axis ranges.
  Each is labeled with its own student's counts, and has no fitted curve or shading. Nothing
  overlaps or is off the page, and a long name takes more lines, so that none is cut short there.
