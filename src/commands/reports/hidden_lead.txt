The program halted after 240,003 instructions and 360,067 cycles.
Period: fixed at 1 event. Skid: 1 instruction. Slice: 100,000 cycles.

TOTALS    exact  estimated  error  on a counter  samples     lost
cycles  360,067    360,067   none        100.0%  120,001  240,066

CYCLES              exact              sampled
0: nop                  1   0.0%             0   0.0%
1: set r1, 60000        1   0.0%             3   0.0%
2: load r2, 0     120,040  33.3%  ###        0   0.0%
3: load r3, 1     120,000  33.3%  ###  180,032  50.0%  #####
4: sub r1, 1       60,000  16.7%  ##         0   0.0%
5: jnz r1, 2       60,024  16.7%  ##   180,032  50.0%  #####
6: halt                 1   0.0%             0   0.0%

MISPLACED  plain  random  precise  both
cycles     50.0%   50.0%     0.0%  0.0%
That's the share of events that the samples failed to place, averaged over 1 trial.

REMEDIES  random period    precise capture  both             both vs. precise
cycles    no clear change  no clear change  no clear change  no clear change
A change is clear if it shows in MISPLACED and in more trials than luck would explain (six at least).
