// Wâpos the rabbit
start
  set [ᐚᐳᐢ hops] to (pick from (1) to (6))
  repeat [ᐚᐳᐢ hops] times  // repeat isn't translated here
    move (10) steps
    say "tânisi, start!" (2) times
