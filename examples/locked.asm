; A locked section. No interrupt can land in it, so unlock gets the blame for its cache misses.
        set r1, 60000
        mul r1, 5
again:  add r2, 16      ; the next cache line
        lock
        load r3, r2
        mul r3, 3
        add r3, r1
        xor r3, 0x55
        store r3, r2
        unlock
        sub r1, 1
        jnz r1, again
        halt
