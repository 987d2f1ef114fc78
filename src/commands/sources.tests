// Programs that the tests of several commands use.

pub const guarded = """
          set r1, 3
  again:  add r2, 16
          div r3, 7
  guard:  lock
          load r4, r2
          store r4, r2+1
          unlock
  tail:   sub r1, 1
          jnz r1, again
          halt
  """

pub const faulting = """
          set r1, 2
  work:   load r2, r1
          set r3, 6
          div r3, r1
          sub r1, 1
          jump work
  """

pub const three_rounds = """
          set r1, 3
  again:  load r2, r1
          mul r2, 5
          store r2, 32
          sub r1, 1
          jnz r1, again
          halt
  """
