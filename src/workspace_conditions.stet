// What a save must have seen before it takes a step, for the claims in workspace.stet.
part of workspace

// Says that this is report.txt, in the folder that the save opened.
spec fn is_the_report(folder: Folder, name: Str) -> Bool {
  name == "report.txt"
    and any Folder.open_or_create(_) returned opened { identical(folder, opened) }
}

spec fn was_baseline_outside() -> Bool { last BaselineFile.is_inside returned false }

// Says that table.json was missing, or held the new table or the one that this editor knows.
spec fn Workspace.was_table_replaceable(self, map: Calibration) -> Bool {
  last read_if_there(path) returned found
    and path.bytes == table_in(@folder).bytes
    and if found is some(there) {
      there == table_file.encode(map).bytes or @known_table?.value == there
    }
}

// Says that report.txt was missing, or was the editor's own with a table beside it.
spec fn Workspace.was_report_replaceable(self) -> Bool {
  (last find_report(path) returned :missing and path.bytes == report_in(@folder).bytes)
    or (last find_report(path) returned :own
      and path.bytes == report_in(@folder).bytes
      and last read_if_there(beside) returned some(_)
      and beside.bytes == table_in(@folder).bytes)
}

spec fn is_no_step_repeated() -> Bool {
  save_by_writer.calls.size <= 1
    and Writer.add.calls.size <= 1
    and Folder.remove.calls.size <= 1
    and Folder.save_new.calls.size <= 1
}
