// What a save has to ask about before it replaces a file.
import ./saved_files { SavedFile, find_report, read_if_there, report_in, table_in }

// What a save may only replace after a yes to that file.
pub table Loss   | file: SavedFile {
  changed_table  | :table_json
  foreign_report | :report_txt
  last_record    | :report_txt
}

// Saving would lose something, so nothing was touched.
pub data NeedsConsent { loss: Loss }

// Returns the first thing that saving `new_table` would lose, apart from the files in `agreed`.
// `known_table` is what this editor last read from table.json, or wrote there.
pub fn find_loss(
  folder: Path,
  known_table: Frozen<List<u8>>?,
  new_table: [u8],
  agreed: [SavedFile],
) -> Loss? {
  saved_table = read_if_there(table_in(folder))
  if not agreed.has(:table_json) and saved_table is some(found) {
    if found != new_table and known_table?.value != found { return :changed_table }
  }

  if agreed.has(:report_txt) { return none }
  match find_report(report_in(folder)) {
    :foreign => :foreign_report
    :own if saved_table is none => :last_record
    :own | :missing => none
  }
}
