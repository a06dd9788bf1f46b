// The arguments that both benchmarks take.

// The number of nodes, and a word that's in the name of each shape to be timed.
pub data Options { size: Size, word: Text }

pub fn from_args(least_size: Size) -> Options? {
  args = Env.args()
  size = args.first()?.to_int() else 0
  if size < least_size or args.size > 2 {
    Log.line("usage: PROGRAM NODES [SHAPE], with at least {least_size} nodes")
    return none
  }

  Options { size, word: copy Str(args.get(1) else "") }
}
