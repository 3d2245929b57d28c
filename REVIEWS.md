# Reviews

Gaps 1, 2, 6, 8, 9 and 10 below have since been decided, and README.md has their rules.

## 2027-01-07, at 9fe1ee3 (after `--limit`)

**No bug found.**

What I tried, on the built program:
- 2,400 generated classes (11,000 experiments), with and without `--limit` and `--summary`, against
  a separate model in exact fractions. They had ties, counts exactly on the target, crashed and hung
  runs, and counts up to 1e12. The advice, efficiencies, warnings, serial shares, their ranges and
  the rows' order all agreed.
- 1,167 charts in Chromium, some with long names, other scripts or markup in a name. No words
  overlapped or left the page. The machine had no Chinese or Devanagari font.
- Odd numbers in the cells and in `--limit`, stray quotes, notes of several lines, a byte-order
  mark, a file cut short, links, pipes, names that aren't UTF-8, the report piped back in, a chart
  that can't be saved, and eight commands saving into one folder at once.
- Two million runs, 20,000 students, 5,000 files, 16,000 columns, and 1,000 students with 1,000
  counts each. The slowest took 7 s.

### For the owner to decide
Each of these follows README.md, NOTES.md or a test, but could mislead someone or lose a file. Worst
first. Rows are `size,processors,seconds`, with ` / ` between them.

1. **A hand-in that's given again is counted again, with no warning.** Ada's first file has 100 s on
   1, 52 s on 2 and 40 s on 4. Her second has those rows, and 27 s and 28 s on 4. Both have a
   `student` column. The second alone gives "Use 4", but the two together give "Use 2", since the
   40 s run counts twice. A plain copy, such as `ada (1).csv`, turns single runs into repeats with
   ranges such as `(52-52)`, and so does `cat ada.csv | speedup - ada.csv`. Should a file that repeats
   another's rows be pointed out?
2. **A processor count that a spreadsheet reformatted is believed, though such a size is refused.**
   `8000000;1.000;100 / 8000000;2.000;52 / 8000000;4.000;27`, meaning 1,000 to 4,000 processors, gives
   "Baseline: 1 processor" and "Use 4 processors". `4096000,5.12E+02,100 / 4096000,1.02E+03,52` gives
   "Use 1,020 processors" for a run on 1,024. Nobody ran those counts. Should counts be refused in the
   same two forms as sizes?
3. **Some crashed runs aren't questioned.** With a crashed baseline, `1000,1,0.02 / 1000,2,52` gives a
   class row with "Use 1", 0.02 s, 100.0% and no note. With a crash on many processors,
   `1000,1,100 / 1000,2,52 / 1000,4,27 / 1000,8,18 / 1000,64,1` gives "Use 64" at 156.2%, though 8 was
   already down to 69.4%. Only the fit is doubted. Should either get a "Check" sentence?
4. **A later command replaces an earlier one's chart without saying so.** `ada/runs.csv` and then
   `bo/runs.csv` both save `plots/runs-strong-1000.svg`. The name doesn't have the limit either, so a
   report made with `--limit 4` can end up pointing to a chart that says "use 8".
5. **Names that look the same can be two students.** `José` with its accent as one character, and as
   two, splits one student's runs between two class tables with different baselines, and no message.
6. **Stray quotes can hide rows that leave out their last cell.** With a fourth column `note`,
   `10,1,20,"slow / 10,2,10 / 10,4,5" / 10,8,3,` exits with 0, and never mentions the runs on 2 and 4.
   Without the quotes those rows would be refused.
7. **A piped input can be replaced by its own chart,** though only if it's named as one:
   `cat strong-1000.svg | speedup - --out .` loses the runs in that file.

## 2027-01-07, at c9e57be (a second look at the same code)

**No bug found.**

What I tried, on the built program, where the review above didn't look:
- 4,000 generated classes at the ends of the ranges (counts up to 9.2e18, counts that are equal as
  floats, times from 1e-9 to 9.2e9), with control characters and characters that XML forbids in the
  names. Nothing panicked, every chart was well-formed, and every dot and line stayed in its frame.
  Without `--limit`, reports and charts were byte for byte those of e87ca97, before it was added.
- 40,000 files with random typos and stray quotes, in each separator and any order of columns. Each
  of the 4,093 that gave a report was read as Python's CSV reader reads it, but 8 of those had lost
  a run inside stray quotes (8, below).
- 3,000 fits, where the "Model" sentence had to give the stated worst miss, and the curve on both
  plots to within a pixel.
- Odd and repeated options (the last `--limit` wins), a link or a pipe in a chart's place, a linked
  folder, a save that runs out of room, closed standard streams, 300 files with 32 descriptors, and
  a kill while saving. No other file was changed, and no chart was left half written.
- 40,000 charts from one grid of sizes and counts, 30,000 names that are spelled alike, a million
  runs with nothing to compare, and a note of a million lines. The slowest took 7.5 s.

### For the owner to decide
These go on from the seven above, which still stand, and are written the same way. Each follows
README.md or NOTES.md, apart from the last sentence of 8. Worst first.

8. **Stray quotes and one typo can give a count another's time.** This is 6 with a worse result.
   Under the headings `size,processors,note,seconds`, the rows `1000,1,,100 / 1000,2,",70 /
   1000 4,",40` exit with 0 and give "Use 2" at 40 s and 125.0%. The run on 2 took 70 s, and the
   right advice is "Use 1". Either slip alone is refused, but the last line is a cell short, so it
   doesn't read as a run. Rules 3 and 5 suggest refusing it. Should a short line count too? Also,
   NOTES.md says that a note is refused if its lines read as runs, but one such line is accepted
   where the note splits its own row's figures, as in `1000,"was / 1000,,2,52 / then reran",1,100`
   under `size,note,processors,seconds`.
9. **A heading such as `student name` pools the whole class as one person.** With that as the first
   column, `Ada,1000,1,100 / Ada,1000,2,70 / Bo,1000,1,60 / Bo,1000,4,24` gives "Use 4" at 83.3%,
   though each student alone gets "Use 1". The report's last line names the ignored column, but the
   chart doesn't. Writing `same` or `-` for "as above" in a `student` column pools people's runs
   too, under that name. Should a chart name the ignored columns?
10. **One slow baseline repeat of two flatters every count.** `1000,1,100 / 1000,2,70 / 1000,4,55`
    gives "Use 1". Adding a disturbed repeat, `1000,1,280`, gives "Use 4" at 86.3%, and only the fit
    is doubted. With `1000,1,100 / 1000,1,900 / 1000,2,90 / 1000,4,85`, the "Check" sentences name
    the good runs of 100 s and 90 s, and not the one that hung. Should a baseline whose repeats are
    far apart be pointed out?
11. **A decimal comma can pass as a separator.** If rows leave out a fourth column `note`,
    `1000,1,2,9 / 1000,2,1,9` is read as 2 s and 1 s, and gives "Use 2" at 100.0%. For 2.9 s and
    1.9 s the advice is "Use 1". Between semicolons, a time of `1.204` that means 1,204 s is also
    believed, though a size in that form is refused.
12. **A size that was rounded to one digit is believed.** If 1,400,000 and 1,000,000 are both saved
    as `1E+06`, then `1E+06,1,140 / 1E+06,4,35` gives "Use 4" at 100.0% from runs of different sizes.
    README.md allows `1e6`. Should the spreadsheet's spelling, with `E+`, be refused?
13. **Different names in Devanagari can share a chart's name,** since vowel signs are dropped.
    `दीप.csv` and `दीपा.csv` both save `plots/द-प-strong-1000.svg`, so charted one at a time, the
    second replaces the first, as in 4.
