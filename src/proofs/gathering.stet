// Why the frames that are thinned out make no difference to those that are written.
part of gathering

// Whether two gatherers remember the same of every path that they follow.
spec fn Gatherer.agrees_with(self, other: Gatherer, mode: Mode) -> Bool {
  @anchor == other.anchor
    and @large == other.large
    and @previous is some(ours)
    and other.previous is some(theirs)
    and ours.box_length == theirs.box_length
    and ours.middles.get(@anchor) == theirs.middles.get(@anchor)
    and if mode == :drift { ours.middles == theirs.middles }
}

// Nothing calls this. It proves that a gatherer that's spared some frames goes on agreeing with one
// that writes them all, and makes the same moves in each that it does write.
pub fn thinning_changes_no_move(
  take full: Gatherer,
  take thinned: Gatherer,
  mode: Mode,
  spans: [Span],
  box_length: BoxLength,
  ties: [AxisTie],
  is_written: Bool,
) -> ProofOnly<Bool> {
  proved require every span in spans { span.low <= span.high }
  proved require are_compatible(ties) and every tie in ties { tie.molecule != full.anchor }
  proved require full.agrees_with(thinned, mode)
  claim result

  // A path that they both follow leads to the same place.
  prove every molecule, span in spans {
    if molecule == full.anchor or mode == :drift {
      full.move_along_path(molecule, span, box_length)
        == thinned.move_along_path(molecule, span, box_length)
    }
  }

  written = frame_kind(mode, is_first: false, is_written: true)
  thinned_out = frame_kind(mode, is_first: false, is_written: false)
  expected = full.next_moves(written, spans, box_length, ties)
  moves = if is_written {
    thinned.next_moves(written, spans, box_length, ties)
  } else {
    thinned.next_moves(thinned_out, spans, box_length)
  }

  proof_only(full.agrees_with(thinned, mode) and if is_written { moves == expected })
}
