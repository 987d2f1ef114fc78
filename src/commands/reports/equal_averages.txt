The program halted after 1,502 instructions and 2,886 cycles.
Period: fixed at 10 events. Skid: 3 instructions. Slice: 10 cycles.

TOTALS        exact  estimated  error  on a counter  samples  lost
cycles        2,886      2,886   none         49.4%       81    61
loads           600        591  -1.5%         50.6%       23     7
instructions  1,502      1,480  -1.5%         50.6%       64    11
branches        300        304  +1.3%         49.4%       13     2

CYCLES    exact                      sampled
7 others  2,886  100.0%  ##########    2,886  100.0%  ##########

LOADS     exact                      sampled
3 others    600  100.0%  ##########      591  100.0%  ##########
The samples blame `4: sub r1, 1`, which caused 0.0%.
The real leader is `1: load r4, r1`, which caused 50.0%.

INSTRUCTIONS  exact                      sampled
7 others      1,502  100.0%  ##########    1,480  100.0%  ##########

BRANCHES  exact                      sampled
2 others    300  100.0%  ##########      304  100.0%  ##########
The samples blame `3: load r4, r1`, which caused 0.0%.
The real leader is `5: jnz r1, 1`, which caused 100.0%.

MISPLACED      plain  random  precise   both
cycles         23.5%   23.1%     1.5%   6.0%
loads          57.7%   52.5%    25.7%   7.6%
instructions   58.6%   11.4%    58.6%  10.3%
branches      100.0%  100.0%     0.0%   0.0%
That's the share of events that the samples failed to place, averaged over 100 trials.

REMEDIES      random period    precise capture  both    both vs. precise
cycles        no clear change  better           better  worse
loads         better           better           better  better
instructions  better           no clear change  better  better
branches      no clear change  better           better  no clear change
A change is clear if it shows in MISPLACED and in more trials than luck would explain (six at least).
