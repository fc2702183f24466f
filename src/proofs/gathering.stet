// Why the frames that are thinned out make no difference to those that are written.
part of gathering

// Whether two gatherers remember the same of every path that they follow.
spec fn Gatherer.agrees_with(self, other: Gatherer) -> Bool {
  @mode == other.mode
    and @anchor == other.anchor
    and @large == other.large
    and @previous is some(ours)
    and other.previous is some(theirs)
    and ours.box_length == theirs.box_length
    and ours.middles.get(@anchor) == theirs.middles.get(@anchor)
    and if @mode == :drift { ours.middles == theirs.middles }
}

// Nothing calls this. It proves that a gatherer that's spared some frames goes on agreeing with one
// that writes them all, and makes the same moves in each that it does write.
pub fn thinning_changes_no_move(
  take full: Gatherer,
  take thinned: Gatherer,
  spans: [Span],
  box_length: BoxLength,
  ties: [AxisTie],
  is_written: Bool,
) -> ProofOnly<Bool> {
  proved require every span in spans { span.low <= span.high }
  proved require are_compatible(ties) and every tie in ties { tie.molecule != full.anchor }
  proved require full.agrees_with(thinned)
  claim result

  // A path that they both follow leads to the same place.
  prove every molecule, span in spans {
    if molecule == full.anchor or full.mode == :drift {
      full.move_along_path(molecule, span, box_length)
        == thinned.move_along_path(molecule, span, box_length)
    }
  }

  expected = full.next_moves(spans, box_length, ties)
  moves = if is_written {
    thinned.next_moves(spans, box_length, ties)
  } else {
    thinned.next_moves(spans, box_length, is_written: false)
  }

  proof_only(full.agrees_with(thinned) and if is_written { moves == expected })
}
