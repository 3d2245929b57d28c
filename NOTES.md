# Notes

## Open questions about the spec
- **What is the serial share when there's no single-processor run?** Amdahl's share is of the time
  on one processor, and the spec forbids inventing that time. So the share is of the time at the
  actual baseline, and says so. It isn't comparable with a share that has another baseline.
- **Which count is recommended when several meet the target?** The one with the greatest speedup,
  and the smallest of those on a tie. The largest one that meets a low target can be slower than a
  smaller one, and nobody should be told to pay for that.
- **What "meets the target" when repeats differ?** The median does. If the slowest repeat at the
  recommended count doesn't, the report and the chart say so.
- **Are different students' runs one experiment?** No, since they time different code. A file with
  no `student` column is taken to be one person's.

## Rules that must always hold
1. My runs are only compared with my own runs of the same experiment: exactly the same total size,
   or exactly the same size per processor.
2. Every number is measured against a count that I really ran, the smallest in the experiment, and
   the report and the chart name it. A single-processor run is never made up.
3. The count that I'm told to use is one that I measured, and it met the target.
4. I'm never told to use more processors when fewer did as well.
5. None of my runs is dropped silently. It's counted in an experiment, or listed as having nothing
   to be compared with, or the file is refused with its line number.
6. Every chart shows the ideal line, the ranges and the recommendation, and none is saved over
   another from the same file.
