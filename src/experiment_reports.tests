// Examples of an experiment's own report, word for word.
import server/scenarios
import ./sample_runs { ada, sample_files }
import ./tool { expect_report, with_tool }

test "weak scaling says which serial work it can show" with scenarios {
  runs = """
    size,processors,seconds
    1000,1,100
    2000,2,100
    4000,4,100
    8000,8,100

    """
  report = """
    Weak scaling, size 1,000 per processor
    Processors  Runs  Seconds  (range)  Scaled speedup  (range)  Efficiency  (range)
             1     1      100                     1.00               100.0%
             2     1      100                     2.00               100.0%
             4     1      100                     4.00               100.0%
             8     1      100                     8.00               100.0%           recommended
    Use 8 processors: scaled speedup 8.00 at 100.0% efficiency, for a target of 80%.
    That's the largest count that was run, so more may still pay.
    Baseline: 1 processor, median 100 s.
    Serial share: 0.0% of the time on 1 processor. The model is within 0.0% of every median.
    Shares from 0.0% to 0.6% fit about as well.
    Weak scaling shows only serial work that grows with the size.
    Model: 0 s serial and 100 s divisible at the baseline, and 0 s of communication for each doubling.
    Chart: plots/weak-1000.svg

    """
  with_tool([], () => expect_report("-", report, input: runs))
}

test "a crashed run that gets its count recommended is questioned" with scenarios {
  runs = """
    size,processors,seconds
    1000,1,100
    1000,2,52
    1000,4,27
    1000,8,16
    1000,16,0.02

    """
  report = """
    Strong scaling, total size 1,000
    Processors  Runs  Seconds  (range)   Speedup  (range)  Efficiency  (range)
             1     1      100               1.00               100.0%
             2     1       52               1.92                96.1%
             4     1       27               3.70                92.5%
             8     1       16               6.25                78.1%           below target
            16     1     0.02           5,000.00             31250.0%           recommended
    Use 16 processors: speedup 5,000.00 at 31250.0% efficiency, for a target of 80%.
    Check the 0.02 s run on 16 processors: over 200% efficiency may mean that it crashed.
    That's the largest count that was run, so more may still pay.
    Baseline: 1 processor, median 100 s.
    Serial share: 0.0% of the time on 1 processor. Don't rely on it: the model misses a median by 99.7%.
    Shares from 0.0% to 100.0% fit about as well.
    Model: 0 s serial and 0.3237 s divisible at the baseline, and 0 s of communication for each doubling.
    Chart: plots/strong-1000.svg

    """
  with_tool([], () => expect_report("-", report, input: runs))
}

test "a count with one crashed repeat is questioned" with scenarios {
  runs = """
    size,processors,seconds
    1000,1,100
    1000,1,101
    1000,1,99
    1000,2,52
    1000,2,53
    1000,2,51
    1000,4,27
    1000,4,28
    1000,4,0.02
    1000,8,16
    1000,8,17
    1000,8,18

    """
  report = """
    Strong scaling, total size 1,000
    Processors  Runs  Seconds  (range)    Speedup  (range)          Efficiency  (range)
             1     3      100  (99-101)      1.00  (0.99-1.01)          100.0%  (99.0%-101.0%)
             2     3       52  (51-53)       1.92  (1.89-1.96)           96.1%  (94.3%-98.0%)
             4     3       27  (0.02-28)     3.70  (3.57-5,000.00)       92.5%  (89.2%-125000.0%)  recommended
             8     3       17  (16-18)       5.88  (5.56-6.25)           73.5%  (69.4%-78.1%)      below target
    Use 4 processors: speedup 3.70 at 92.5% efficiency, for a target of 80%.
    Check the 0.02 s run on 4 processors: over 200% efficiency may mean that it crashed.
    Adding more stops paying: every larger count that was run missed the target or was no faster.
    Baseline: 1 processor, median 100 s.
    Serial share: 0.4% of the time on 1 processor. The model is within 1.6% of every median.
    Shares from 0.0% to 3.8% fit about as well.
    Model: 0.3535 s serial and 100.5 s divisible at the baseline, and 0.5798 s of communication for each added processor.
    Chart: plots/strong-1000.svg

    """
  with_tool([], () => expect_report("-", report, input: runs))
}

test "the baseline can be questioned, and exactly 200% isn't" with scenarios {
  runs = """
    student,size,processors,seconds
    Ada,1000,1,100
    Ada,1000,2,25
    Bo,1000,1,100
    Bo,1000,1,0.5
    Bo,1000,1,102
    Bo,1000,2,24.9

    """
  report = """
    Ada: Strong scaling, total size 1,000
    Processors  Runs  Seconds  (range)  Speedup  (range)  Efficiency  (range)
             1     1      100              1.00               100.0%
             2     1       25              4.00               200.0%           recommended
    Use 2 processors: speedup 4.00 at 200.0% efficiency, for a target of 80%.
    That's the largest count that was run, so more may still pay.
    Baseline: 1 processor, median 100 s.
    No serial share is fitted, since that takes 3 processor counts.
    Chart: plots/ada-strong-1000.svg

    Bo: Strong scaling, total size 1,000
    Processors  Runs  Seconds  (range)    Speedup  (range)        Efficiency  (range)
             1     3      100  (0.5-102)     1.00  (0.98-200.00)      100.0%  (98.0%-20000.0%)
             2     1     24.9                4.02                     200.8%                    recommended
    Use 2 processors: speedup 4.02 at 200.8% efficiency, for a target of 80%.
    Check the 0.5 s run on 1 processor: over 200% efficiency may mean that it crashed.
    Check the 24.9 s run on 2 processors: over 200% efficiency may mean that it crashed.
    That's the largest count that was run, so more may still pay.
    Against the baseline's fastest repeat (0.5 s), 2 processors would miss the target (1.0%).
    Baseline: 1 processor, median 100 s.
    No serial share is fitted, since that takes 3 processor counts.
    Chart: plots/bo-strong-1000.svg

    """
  with_tool([("class.csv", runs)], () => expect_report("class.csv", report))
}

test "a size that has all its digits is read, however it's written" with scenarios {
  runs = """
    size,processors,seconds
    1e3,1,100
    1000.0,1,100
    1.000e3,2,52
    1.000000000000000000e+03,2,52

    """
  report = """
    Strong scaling, total size 1,000
    Processors  Runs  Seconds  (range)    Speedup  (range)      Efficiency  (range)
             1     2      100  (100-100)     1.00  (1.00-1.00)      100.0%  (100.0%-100.0%)
             2     2       52  (52-52)       1.92  (1.92-1.92)       96.1%  (96.1%-96.1%)    recommended
    Use 2 processors: speedup 1.92 at 96.1% efficiency, for a target of 80%.
    That's the largest count that was run, so more may still pay.
    Baseline: 1 processor, median 100 s.
    No serial share is fitted, since that takes 3 processor counts.
    Chart: plots/strong-1000.svg

    """
  with_tool([], () => expect_report("-", report, input: runs))
}

test "a file with no student column gives its name to its charts" with scenarios {
  report = """
    Strong scaling, total size 1,000
    Processors  Runs  Seconds  (range)  Speedup  (range)  Efficiency  (range)
             1     1      102              1.00               100.0%
             2     1       52              1.96                98.0%
             4     1       29              3.52                87.9%           recommended
             8     1     18.6              5.48                68.5%           below target
    Use 4 processors: speedup 3.52 at 87.9% efficiency, for a target of 80%.
    Adding more stops paying: every larger count that was run missed the target or was no faster.
    Baseline: 1 processor, median 102 s.
    Serial share: 2.5% of the time on 1 processor. The model is within 1.0% of every median.
    Shares from 0.0% to 5.8% fit about as well.
    Model: 2.498 s serial and 98.95 s divisible at the baseline, and 0.5361 s of communication for each added processor.
    Chart: plots/ada-lovelace-strong-1000.svg

    """
  with_tool(
    [("week 1/Ada Lovelace.csv", ada)],
    () => expect_report("'week 1/Ada Lovelace.csv'", report),
  )
}

test "advice that rests on a slow baseline repeat is doubted" with scenarios {
  runs = """
    size,processors,seconds
    1000,1,280
    1000,1,100
    1000,2,70
    1000,4,55

    """
  report = """
    Strong scaling, total size 1,000
    Processors  Runs  Seconds  (range)    Speedup  (range)      Efficiency  (range)
             1     2      190  (100-280)     1.00  (0.68-1.90)      100.0%  (67.8%-190.0%)
             2     1       70                2.71                   135.7%
             4     1       55                3.45                    86.3%                  recommended
    Use 4 processors: speedup 3.45 at 86.3% efficiency, for a target of 80%.
    That's the largest count that was run, so more may still pay.
    Against the baseline's fastest repeat (100 s), 4 processors would miss the target (45.4%).
    Baseline: 1 processor, median 190 s.
    Serial share: 0.0% of the time on 1 processor. Don't rely on it: the model misses a median by 18.9%.
    Shares from 0.0% to 26.4% fit about as well.
    Model: 0 s serial and 154 s divisible at the baseline, and 4.693 s of communication for each added processor.
    Chart: plots/di-strong-1000.svg

    """
  with_tool([("di.csv", runs)], () => expect_report("di.csv", report))
}

test "a recommendation that's over the limit is brought down" with scenarios {
  report = """
    Strong scaling, total size 1,000
    Processors  Runs  Seconds  (range)  Speedup  (range)      Efficiency  (range)
             1     1      200              1.00                   100.0%
             2     1      101              1.98                    99.0%
             4     1       52              3.85                    96.1%                 recommended
             8     3       28  (27-33)     7.14  (6.06-7.41)       89.2%  (75.7%-92.5%)
    Use 4 processors: speedup 3.85 at 96.1% efficiency, for a target of 80%.
    The limit is 4. Without it, the count would be 8.
    Baseline: 1 processor, median 200 s.
    Serial share: 0.0% of the time on 1 processor. The model is within 0.0% of every median.
    Shares from 0.0% to 2.4% fit about as well.
    Model: 0 s serial and 200 s divisible at the baseline, and 1 s of communication for each doubling.
    Chart: plots/bo-strong-1000.svg

    """
  with_tool(sample_files, () => expect_report("bo.csv --limit 4", report))
}

test "a recommendation that's on the limit stays as it is" with scenarios {
  report = """
    Strong scaling, total size 1,000
    Processors  Runs  Seconds  (range)  Speedup  (range)      Efficiency  (range)
             1     1      200              1.00                   100.0%
             2     1      101              1.98                    99.0%
             4     1       52              3.85                    96.1%
             8     3       28  (27-33)     7.14  (6.06-7.41)       89.2%  (75.7%-92.5%)  recommended
    Use 8 processors: speedup 7.14 at 89.2% efficiency, for a target of 80%.
    That's the largest count that was run, so more may still pay.
    The median on 8 processors met the target, but the slowest repeat didn't (75.7%).
    Baseline: 1 processor, median 200 s.
    Serial share: 0.0% of the time on 1 processor. The model is within 0.0% of every median.
    Shares from 0.0% to 2.4% fit about as well.
    Model: 0 s serial and 200 s divisible at the baseline, and 1 s of communication for each doubling.
    Chart: plots/bo-strong-1000.svg

    """
  with_tool(sample_files, () => expect_report("bo.csv --limit 8", report))
}

test "a recommendation that a limit brings down to the baseline has its figures" with scenarios {
  report = """
    Strong scaling, total size 1,000
    Processors  Runs  Seconds  (range)  Speedup  (range)  Efficiency  (range)
             1     1      102              1.00               100.0%           recommended
             2     1       52              1.96                98.0%
             4     1       29              3.52                87.9%
             8     1     18.6              5.48                68.5%           below target
    Use 1 processor: speedup 1.00 at 100.0% efficiency, for a target of 80%.
    The limit is 1. Without it, the count would be 4.
    Baseline: 1 processor, median 102 s.
    Serial share: 2.5% of the time on 1 processor. The model is within 1.0% of every median.
    Shares from 0.0% to 5.8% fit about as well.
    Model: 2.498 s serial and 98.95 s divisible at the baseline, and 0.5361 s of communication for each added processor.
    Chart: plots/ada-strong-1000.svg

    """
  with_tool(sample_files, () => expect_report("ada.csv --limit 1", report))
}

test "the slowest repeat is the limited count's, and a count over the limit is still questioned"
    with scenarios {
  report = """
    Weak scaling, size 500 per processor
    Processors  Runs  Seconds  (range)   Scaled speedup  (range)        Efficiency  (range)
             2     1       50                      1.00                     100.0%
             4     3       55  (54-70)             1.82  (1.43-1.85)         90.9%  (71.4%-92.5%)     recommended
             8     3       58  (0.5-60)            3.45  (3.33-400.00)       86.2%  (83.3%-10000.0%)
            16     1       80                      5.00                      62.5%                    below target
    Use 4 processors: scaled speedup 1.82 at 90.9% efficiency, for a target of 75%.
    Check the 0.5 s run on 8 processors: over 200% efficiency may mean that it crashed.
    The limit is 4. Without it, the count would be 8.
    The median on 4 processors met the target, but the slowest repeat didn't (71.4%).
    Baseline: 2 processors, median 50 s. There's no single-processor run, so all figures are relative to this one.
    Serial share: 8.1% of the time on 2 processors. The model is within 6.1% of every median.
    Shares from 3.9% to 10.6% fit about as well.
    Weak scaling shows only serial work that grows with the size.
    Model: 4.003 s serial and 45.53 s divisible at the baseline, and 0 s of communication for each doubling.
    Chart: plots/eve-weak-500.svg

    """
  with_tool(sample_files, () => expect_report("eve.csv -e 75 --limit 4", report))
}

test "if every count is over the limit, there's no count to use" with scenarios {
  report = """
    Strong scaling, total size 1,000
    Processors  Runs  Seconds  (range)  Speedup  (range)  Efficiency  (range)
             4     1       50              1.00               100.0%
             8     1       26              1.92                96.1%
            16     1       20              2.50                62.5%           below target
    No count that was run is within the limit, so there's none to recommend.
    The limit is 3. Without it, the count would be 8.
    Baseline: 4 processors, median 50 s. There's no single-processor run, so all figures are relative to this one.
    Serial share: 0.0% of the time on 4 processors. It's rough, since three counts leave none to check the model with.
    Shares from 0.0% to 7.3% fit about as well.
    Model: 0 s serial and 48.65 s divisible at the baseline, and 0.6388 s of communication for each added processor.
    Chart: plots/from-4-strong-1000.svg

    """
  with_tool(sample_files, () => expect_report("from-4.csv --limit 3", report))
}

test "a spreadsheet's export is read, and its column with no heading is named" with scenarios {
  runs = "\u{feff}\t\t\t\r\nSeconds\tProcessors\tSIZE\t\r\n100\t4\t4096\tcold\r\n\r\n62.5\t8\t4096\t\r\n40\t16\t4096\t\r\n36\t32\t4096\t\r\n"
  report = """
    Strong scaling, total size 4,096
    Processors  Runs  Seconds  (range)  Speedup  (range)  Efficiency  (range)
             4     1      100              1.00               100.0%
             8     1     62.5              1.60                80.0%
            16     1       40              2.50                62.5%           recommended
            32     1       36              2.78                34.7%           below target
    Use 16 processors: speedup 2.50 at 62.5% efficiency, for a target of 62.5%.
    Adding more stops paying: every larger count that was run missed the target or was no faster.
    Baseline: 4 processors, median 100 s. There's no single-processor run, so all figures are relative to this one.
    Serial share: 15.0% of the time on 4 processors. The model is within 4.1% of every median.
    Shares from 0.0% to 23.0% fit about as well.
    Model: 15.24 s serial and 86.64 s divisible at the baseline, and 0.3461 s of communication for each added processor.
    Chart: day/2/runs-strong-4096.svg

    Ignored columns: column 4 (no heading). To keep runs apart by one, pass --by COLUMN.

    """
  with_tool([("runs.tsv", runs)], () => {
    expect_report("runs.tsv --efficiency 62.5 --out day/2", report)
  })
}

test "--by keeps apart the names in a likely student column" with scenarios {
  runs = """
    name;size;processors;seconds;note
    Ada;1000;3;12;"sizes
    1,2,3"
    Ada;2000;6;12.5;
    ada;1000;3;30;
    ada;2000;6;45;

    """
  report = """
    name Ada: Weak scaling, size 1,000/3 per processor
    Processors  Runs  Seconds  (range)  Scaled speedup  (range)  Efficiency  (range)
             3     1       12                     1.00               100.0%
             6     1     12.5                     1.92                96.0%           recommended
    Use 6 processors: scaled speedup 1.92 at 96.0% efficiency, for a target of 80%.
    That's the largest count that was run, so more may still pay.
    Baseline: 3 processors, median 12 s. There's no single-processor run, so all figures are relative to this one.
    No serial share is fitted, since that takes 3 processor counts.
    Chart: plots/runs-name-ada-weak-1000over3.svg

    name ada: Weak scaling, size 1,000/3 per processor
    Processors  Runs  Seconds  (range)  Scaled speedup  (range)  Efficiency  (range)
             3     1       30                     1.00               100.0%           recommended
             6     1       45                     1.33                66.6%           below target
    Use 3 processors, the baseline: no larger count was both faster and 80% efficient.
    Adding more stops paying: every larger count that was run missed the target or was no faster.
    Baseline: 3 processors, median 30 s. There's no single-processor run, so all figures are relative to this one.
    No serial share is fitted, since that takes 3 processor counts.
    Chart: plots/runs-name-ada-weak-1000over3_2.svg

    Ignored columns: note. To keep runs apart by one, pass --by COLUMN.

    """
  with_tool([("runs.csv", runs)], () => expect_report("runs.csv --by Name", report))
}

test "a limit that leaves no count still names the largest one that was run" with scenarios {
  runs = "size,processors,seconds\n1000,4,50\n1000,8,26\n"
  report = """
    Strong scaling, total size 1,000
    Processors  Runs  Seconds  (range)  Speedup  (range)  Efficiency  (range)
             4     1       50              1.00               100.0%
             8     1       26              1.92                96.1%
    No count that was run is within the limit, so there's none to recommend.
    The limit is 3. Without it, the count would be 8.
    Baseline: 4 processors, median 50 s. There's no single-processor run, so all figures are relative to this one.
    No serial share is fitted, since that takes 3 processor counts.
    Chart: plots/strong-1000.svg

    """
  with_tool([], () => expect_report("- --limit 3", report, input: runs))
}
