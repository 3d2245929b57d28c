# Reviews

## 2027-01-07, at 9fe1ee3 (after `--limit`)

**No bug found.**

What I tried, on the built program:
- 2,400 generated classes (11,000 experiments), with and without `--limit` and `--summary`, against
  a separate model in exact fractions. They had ties, counts exactly on the target, crashed and hung
  runs, and counts up to 1e12. The advice, efficiencies, warnings, serial shares, their ranges and
  the rows' order all agreed.
- 1,167 charts in Chromium, some with long names, other scripts or markup in a name. No words
  overlapped or left the page. The machine had no Chinese or Devanagari font.
- Odd numbers in the cells and in `--limit`, stray quotes, notes of several lines, a byte-order
  mark, a file cut short, links, pipes, names that aren't UTF-8, the report piped back in, a chart
  that can't be saved, and eight commands saving into one folder at once.
- Two million runs, 20,000 students, 5,000 files, 16,000 columns, and 1,000 students with 1,000
  counts each. The slowest took 7 s.

### For the owner to decide
Each of these follows README.md, NOTES.md or a test, but could mislead someone or lose a file. Worst
first. Rows are `size,processors,seconds`, with ` / ` between them.

1. **A hand-in that's given again is counted again, with no warning.** Ada's first file has 100 s on
   1, 52 s on 2 and 40 s on 4. Her second has those rows, and 27 s and 28 s on 4. Both have a
   `student` column. The second alone gives "Use 4", but the two together give "Use 2", since the
   40 s run counts twice. A plain copy, such as `ada (1).csv`, turns single runs into repeats with
   ranges such as `(52-52)`, and so does `cat ada.csv | speedup - ada.csv`. Should a file that repeats
   another's rows be pointed out?
2. **A processor count that a spreadsheet reformatted is believed, though such a size is refused.**
   `8000000;1.000;100 / 8000000;2.000;52 / 8000000;4.000;27`, meaning 1,000 to 4,000 processors, gives
   "Baseline: 1 processor" and "Use 4 processors". `4096000,5.12E+02,100 / 4096000,1.02E+03,52` gives
   "Use 1,020 processors" for a run on 1,024. Nobody ran those counts. Should counts be refused in the
   same two forms as sizes?
3. **Some crashed runs aren't questioned.** With a crashed baseline, `1000,1,0.02 / 1000,2,52` gives a
   class row with "Use 1", 0.02 s, 100.0% and no note. With a crash on many processors,
   `1000,1,100 / 1000,2,52 / 1000,4,27 / 1000,8,18 / 1000,64,1` gives "Use 64" at 156.2%, though 8 was
   already down to 69.4%. Only the fit is doubted. Should either get a "Check" sentence?
4. **A later command replaces an earlier one's chart without saying so.** `ada/runs.csv` and then
   `bo/runs.csv` both save `plots/runs-strong-1000.svg`. The name doesn't have the limit either, so a
   report made with `--limit 4` can end up pointing to a chart that says "use 8".
5. **Names that look the same can be two students.** `José` with its accent as one character, and as
   two, splits one student's runs between two class tables with different baselines, and no message.
6. **Stray quotes can hide rows that leave out their last cell.** With a fourth column `note`,
   `10,1,20,"slow / 10,2,10 / 10,4,5" / 10,8,3,` exits with 0, and never mentions the runs on 2 and 4.
   Without the quotes those rows would be refused.
7. **A piped input can be replaced by its own chart,** though only if it's named as one:
   `cat strong-1000.svg | speedup - --out .` loses the runs in that file.
