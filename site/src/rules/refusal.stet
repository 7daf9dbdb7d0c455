// The reasons for which the log turns down an entry. Leaving early isn't one of them.
pub type Refusal =
  | already_here
  | already_left
  | out_before_in
  | overlaps_another_stop
  | miscount(expected: Int, counted: Int)
  | no_dogs_left
  | no_such_entry
  | changed_meanwhile
  | bib_taken(bib: Int)
  | past_last_bib(bib: Int, last_bib: Int)
  | has_stops
  | older_sheet
