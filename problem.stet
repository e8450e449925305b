// Why a log refuses a call.

pub type Problem =
  | full
  | record_too_large
  | uncommitted
  | no_such_record
  | stranded
  | unsettled_trim
  | needs_recovery
  | damaged(Size)

Problem is Shown {
  fn text(self) -> Text {
    match self {
      :full => "the log has no room for the record or the trim"
      :record_too_large => "a record has to be smaller than 4 GiB"
      :uncommitted => "the records that were appended have to be committed first"
      :no_such_record => "a trim can't go past the next record's number"
      :stranded => "the backup area has a copy that's needed until a trim frees its page's block"
      :unsettled_trim => "the backup area has a copy that's needed until a commit settles a trim"
      :needs_recovery => "a write didn't finish, so the log has to be opened again"
      :damaged(page) => "data at or before page {page} is damaged, and has no good copy"
    }
  }
}
