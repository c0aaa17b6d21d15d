// The steps by which the claims on Plan are proved.
part of plan

// Strips that are true to two matching columns match each other too.
proof fn match_carries_over(paper: Paper, left: Strip, right: Strip) {
  require strips.is_true_to_column(paper, left) and strips.is_true_to_column(paper, right)
  claim if layout.joins_perfectly(paper, left.column, right.column) {
    strips_match(paper, left, right)
  }
}
