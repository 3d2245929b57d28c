Ada: Strong scaling, total size 100
Processors  Runs  Seconds  (range)   Speedup  (range)      Efficiency  (range)
         1     3       10  (9.5-12)     1.00  (0.83-1.05)      100.0%  (83.3%-105.2%)
         2     1      5.5               1.82                    90.9%                  recommended
         4     1        4               2.50                    62.5%                  below target
Use 2 processors: speedup 1.82 at 90.9% efficiency, for a target of 80%.
Adding more stops paying: every larger count that was run missed the target or was no faster.
Baseline: 1 processor, median 10 s.
Serial share: 0.0% of the time on 1 processor. It's rough, since three counts leave none to check the model with.
Shares from 0.0% to 9.1% fit about as well.
Model: 0 s serial and 10 s divisible at the baseline, and 0.5 s of communication for each added processor.
Chart: plots/ada-strong-100.svg

Ada: Weak scaling, size 100 per processor
Processors  Runs  Seconds  (range)   Scaled speedup  (range)      Efficiency  (range)
         1     3       10  (9.5-12)            1.00  (0.83-1.05)      100.0%  (83.3%-105.2%)
         2     1     12.5                      1.60                    80.0%                  recommended
Use 2 processors: scaled speedup 1.60 at 80.0% efficiency, for a target of 80%.
That's the largest count that was run, so more may still pay.
Against the baseline's fastest repeat (9.5 s), 2 processors would miss the target (76.0%).
Baseline: 1 processor, median 10 s.
No serial share is fitted, since that takes 3 processor counts.
Chart: plots/ada-weak-100.svg

Not charted, since no other processor count has the same size or size per processor:
  Grace: size 100 on 8 processors, 1 run

Ignored columns: notes. To keep runs apart by one, pass --by COLUMN.
