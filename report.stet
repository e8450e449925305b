// How a log has spent its chip's pages.

pub data Report {
  // These add up to the log area. Records, padding and spoiled pages count from the log's
  // beginning.
  trimmed_pages: Size,   // Pages before the beginning, in the same block
  record_pages: Size,    // Pages of acknowledged commits, including the one page of each trim
  pending_pages: Size,   // Pages that were written for the next commit
  padding_pages: Size,   // Pages that only fill space, whichever call wrote them
  spoiled_pages: Size,   // Pages that were torn, left in a failed commit, or given up unwritten
  free_pages: Size,      // Pages that `append` can use
  reserved_pages: Size,  // The unused pages of the block that only a trim may use

  // The backup area as it is now.
  waiting_copies: Size,   // Copies that will be released when their partners are written
  stranded_copies: Size,  // Copies that await a trim, as a partner's write was interrupted
  backup_room: Size,

  // A released copy leaves no lasting trace, so this starts at 0 when a log is opened or formatted.
  copies_written: Size,
}

pub Report is Shown {
  fn text(self) -> Text {
    """
      records     {@record_pages} committed, {@pending_pages} pending
      padding     {@padding_pages}
      copies      {@waiting_copies} waiting, {@stranded_copies} stranded, {@copies_written} written
      spoiled     {@spoiled_pages}
      trimmed     {@trimmed_pages}
      reserved    {@reserved_pages}
      free        {@free_pages} in the log, {@backup_room} in the backup area
      """
  }
}

// Returns how many pages protection takes up now, in both areas.
pub fn Report.protection_pages(self) -> Int { @padding_pages + @waiting_copies + @stranded_copies }
