; A late interrupt. The div takes most of the time, and the xor gets the blame.
        set r1, 60000
        mul r1, 5
again:  set r2, r1
        div r2, 7
        add r3, r2
        shl r2, 1
        xor r4, r2
        add r5, 1
        sub r1, 1
        jnz r1, again
        halt
