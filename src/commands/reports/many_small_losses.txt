The program halted after 50,002 instructions and 126,226 cycles.
Period: fixed at 30 events. Skid: 3 instructions. Slice: 10 cycles.

TOTALS          exact  estimated  error  on a counter  samples  lost
cycles        126,226    126,226   none         50.0%    1,384   720
instructions   50,002     49,989  -0.0%         50.0%      720   114
branches       10,000     10,005  +0.1%         50.0%      121    46
loads          10,000     10,002  +0.0%         50.0%       83    84

CYCLES      exact                      sampled
7 others  126,226  100.0%  ##########  126,226  100.0%  ##########
The samples blame `1: mul r3, 3`, which caused 23.8%.
The real leader is `3: load r4, r1`, which caused 39.9%.

INSTRUCTIONS   exact                      sampled
7 others      50,002  100.0%  ##########   49,989  100.0%  ##########

BRANCHES   exact                      sampled
2 others  10,000  100.0%  ##########   10,005  100.0%  ##########
The samples blame `3: load r4, r1`, which caused 0.0%.
The real leader is `5: jnz r1, 1`, which caused 100.0%.

LOADS      exact                      sampled
2 others  10,000  100.0%  ##########   10,002  100.0%  ##########
The samples blame `1: mul r3, 3`, which caused 0.0%.
The real leader is `3: load r4, r1`, which caused 100.0%.

MISPLACED      plain  random  precise  both
cycles         44.8%   44.7%     2.6%  1.5%
instructions   25.3%    3.8%    21.9%  2.8%
branches      100.0%  100.0%     0.0%  0.0%
loads         100.0%  100.0%     0.0%  0.0%
That's the share of events that the samples failed to place, averaged over 100 trials.

REMEDIES      random period    precise capture  both    both vs. precise
cycles        no clear change  better           better  better
instructions  better           no clear change  better  better
branches      no clear change  better           better  no clear change
loads         no clear change  better           better  no clear change
A change is clear if it shows in MISPLACED and in more trials than luck would explain (six at least).
