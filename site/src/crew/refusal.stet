// Why a change to the crew wasn't made.
pub table Refusal | reason: Str {
  blank_name      | "A name needs at least one character that isn't a space."
  long_name       | "A name can have at most 20 characters."
  taken_name      | "Another painter already has that name."
  full_crew       | "A crew can have at most 12 painters. Remove one first."
  only_painter    | "The only painter can't be removed."
  gone            | "That painter has been removed."
  bad_file        | "That isn't a painter's file, or it has been damaged."
  not_stored      | "This browser wouldn't save that. It may be out of room."
}
