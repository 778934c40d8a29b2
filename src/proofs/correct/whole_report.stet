// Why a report that says what the replay found keeps the rules. The files beside this one have the
// lemmas for each of its parts.

part of rebid

proof fn report_keeps_the_rules(
  reported: Report,
  given: Records,
  checked: Depot,
  careers: [Timeline<Job>],
) {
  spec findings = reported.workers
  spec moves = reported.moves
  spec stand_ins = reported.stand_ins
  spec entries = reported.bids_to_confirm

  require checked.is_read_from(given), depot.have_single_holders(checked.crew)
  require replay.follows_the_rules(checked, careers)
  require replay.are_qualified(checked, careers), replay.are_exclusive(careers)
  require every at in 0..checked.rounds.size { replay.respects_seniority(checked, careers, at) }
  require are_findings(findings, checked, careers), are_moves(moves, checked, careers)
  require are_stand_ins(stand_ins, checked, careers), are_bids_to_confirm(entries, checked, careers)

  claim lists_everyone_by_seniority(findings, given)
    and is_nothing_held_twice(findings)
    and is_everyone_qualified(findings, given)
    and is_nobody_placed_on_leave(findings, given)
    and is_every_round_fair(findings, given)
  claim do_moves_put_all_right(moves, findings, checked.replayed.last)
  claim are_empty_jobs_listed(stand_ins, findings, given)
    and are_stand_ins_harmless(stand_ins, findings, given)
    and do_stand_ins_cover_most(stand_ins, findings, given)
    and are_stand_ins_in_turn(stand_ins, findings, given)
  claim are_bids_to_confirm_listed(entries, findings, given)

  findings_list_everyone(findings, checked, careers, given)
  findings_are_exclusive(findings, checked, careers)
  findings_are_qualified(findings, checked, careers, given)
  findings_show_leave(findings, checked, careers, given)
  findings_are_fair(findings, checked, careers, given)

  absentees_hold_nothing(checked, careers, given)
  prove every needed: List<placement.Move> {
    if placement.are_todays_moves(needed, checked, careers)
        and names_moves(moves, needed, checked) {
      do_moves_put_all_right(moves, findings, checked.replayed.last)
    }
  } by {
    moves_match_findings(moves, needed, findings, checked, careers)
  }

  todays_correspond(findings, given, checked, careers)
  prove every chosen: List<standing_in.StandIn> {
    if standing_in.lists_empty_jobs(checked, careers, chosen)
        and standing_in.are_rightly_filled(checked, careers, chosen)
        and names_stand_ins(stand_ins, chosen, checked) {
      are_empty_jobs_listed(stand_ins, findings, given)
        and are_stand_ins_harmless(stand_ins, findings, given)
        and do_stand_ins_cover_most(stand_ins, findings, given)
        and are_stand_ins_in_turn(stand_ins, findings, given)
    }
  } by {
    stand_ins_list_empty_jobs(stand_ins, chosen, findings, checked, careers, given)
    stand_ins_follow_the_rules(stand_ins, chosen, findings, checked, careers, given)
  }

  prove every bids: List<confirming.BidToConfirm> {
    if confirming.lists_bids_to_confirm(checked, careers, bids, checked.rounds.size, 0)
        and names_bids(entries, bids, checked) {
      are_bids_to_confirm_listed(entries, findings, given)
    }
  } by {
    bids_to_confirm_are_listed(entries, bids, findings, checked, careers, given)
  }
}
