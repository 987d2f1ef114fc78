; Shared counters. It stores, and then it loads, so an event's turn isn't typical of the whole run.
        set r1, 30000
fill:   store r1, r1
        sub r1, 1
        jnz r1, fill
        set r1, 30000
total:  load r2, r1
        add r3, r2
        sub r1, 1
        jnz r1, total
        halt
