The program halted after 40,002 instructions and 270,026 cycles.
Period: fixed at 3 events. Skid: 3 instructions. Slice: 200 cycles.

TOTALS          exact  estimated    error  on a counter  samples    lost
cycles        270,026    270,026     none         28.6%    2,854  22,844
instructions   40,002     39,992    -0.0%         28.6%    1,849   1,968
loads               0          0     none         28.6%        0       0
stores              0          0     none         28.6%        0       0
misses              0          0     none         28.6%        0       0
branches       10,000     10,002    +0.0%         28.5%      890      60
mispredicts         2          0  -100.0%         28.5%        0       0

CYCLES              exact                    sampled
0: set r1, 10000        1   0.0%                   0   0.0%
1: div r2, 3      240,000  88.9%  #########  269,458  99.8%  ##########
2: nop             10,000   3.7%                   0   0.0%
3: sub r1, 1       10,000   3.7%                   0   0.0%
4: jnz r1, 1       10,024   3.7%                 568   0.2%
5: halt                 1   0.0%                   0   0.0%

INSTRUCTIONS       exact             sampled
0: set r1, 10000       1   0.0%            0   0.0%
1: div r2, 3      10,000  25.0%  ##   14,167  35.4%  ####
2: nop            10,000  25.0%  ##    6,467  16.2%  ##
3: sub r1, 1      10,000  25.0%  ##   12,869  32.2%  ###
4: jnz r1, 1      10,000  25.0%  ##    6,489  16.2%  ##
5: halt                1   0.0%            0   0.0%

BRANCHES       exact                      sampled
3: sub r1, 1       0    0.0%               10,002  100.0%  ##########
4: jnz r1, 1  10,000  100.0%  ##########        0    0.0%
The samples blame `3: sub r1, 1`, which caused 0.0%.
The real leader is `4: jnz r1, 1`, which caused 100.0%.

MISPREDICTS   exact                         sampled
4: jnz r1, 1      2  100.0%  ##########  no samples

MISPLACED          plain  random  precise  both
cycles             62.9%   85.6%     7.4%  0.2%
instructions       17.7%    2.6%     0.0%  1.3%
loads          no events
stores         no events
misses         no events
branches          100.0%  100.0%     0.0%  0.0%
mispredicts   no samples
That's the share of events that the samples failed to place, averaged over 100 trials.

REMEDIES      random period    precise capture  both    both vs. precise
cycles        no clear change  better           better  better
instructions  better           better           better  worse
loads         no events
stores        no events
misses        no events
branches      no clear change  better           better  no clear change
mispredicts   no samples
A change is clear if it shows in MISPLACED and in more trials than luck would explain (six at least).
