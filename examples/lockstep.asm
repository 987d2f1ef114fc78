; Regular sampling. There are four loads in the loop, so every 1,000th load is the same one.
        set r1, 60000
        mul r1, 5
again:  load r2, 0
        load r3, 1
        load r4, 2
        load r5, 3
        sub r1, 1
        jnz r1, again
        halt
