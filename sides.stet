// The symmetric hash join itself, which knows nothing of holds or transfers. one_change.stet and
// many_changes.stet carry out its batches.

part of stockmatch

// The requests and the stock lines that are free to be matched. Each side has a flat hash table by
// item and region, and a change to either probes the other. Partway through a batch they're out of
// step, so the claims that callers rely on are on Join.
type Sides {
  requests: Side<Request>,
  lines: Lines,
  line_count: Size = 0,
  // The lines that it counts.
  stocked: ProofOnly<SpecSet<Line>> = proof_only(SpecSet<Line>()),
  // The rest are empty between batches, and are only kept so that their room can be used again.
  leaving: Report,
  entering: Report,
  notices: Notices,
}

fn Sides.new(seed: u64) -> Sides {
  Sides {
    requests: Side.new(seed),
    lines: Lines.new(seed),
    leaving: Report.new(),
    entering: Report.new(),
    notices: Notices.new(),
  }
}
