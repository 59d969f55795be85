// Saves pages in the teacher's folder, so that a failure never leaves one half written.
import file_changes { SaveBatch, SaveOptions }
import io
import system
import ./answer_key
import ./drawing { Heading }
import ./handout
import ./lesson { Lesson }
import ./sheet { Sheet }
import ./summary

// Writes a page in full, but leaves the old one in its place until the batch ends. With `:writable`
// or `:link`, the new page takes the old one's permissions now, so the old one may then be removed.
fn stage_page(
  edit batch: SaveBatch,
  folder: io.Folder,
  name: Str,
  page: Str,
  overwrite: system.Overwrite,
) {
  batch.stage(folder, name, SaveOptions { mode: 0o666, overwrite }, add => add(page))
}

// Both pages are written before anything old is touched, so a full disk changes nothing. Then the
// old key goes, the sheet is replaced and the new key comes last, so that a run that's cut short
// never leaves a key beside the wrong sheet.
pub fn save_pages(folder: io.Folder, sheet: Sheet, lesson: Lesson, heading: Heading) {
  // It saves only this sheet's puzzle and its key, each under its own name, and removes only that
  // key.
  claim never uses files except [io.Folder.remove, file_changes.save_many, stage_page]
  claim never uses SaveBatch.stage except [stage_page]
  claim before stage_page(_, _, name, page, _) {
    (name == "sheet-{heading.sheet}.svg" and page == handout.draw(sheet.puzzle, heading))
      or (name == "key-{heading.sheet}.svg" and page == answer_key.draw(sheet, lesson, heading))
  }

  claim before io.Folder.remove(_, name, _) { name == "key-{heading.sheet}.svg" }

  // The old key has to go whatever it is, or it would lie beside the wrong sheet, so `:link`
  // accepts a link or a read-only file there. The sheet gets the usual care of `:writable`, which
  // refuses both, and does so while the old key is still in place.
  (sheet_name, key_name) = ("sheet-{heading.sheet}.svg", "key-{heading.sheet}.svg")
  file_changes.save_many((edit keys) => {
    stage_page(edit keys, folder, key_name, answer_key.draw(sheet, lesson, heading), :link)
    file_changes.save_many((edit sheets) => {
      stage_page(edit sheets, folder, sheet_name, handout.draw(sheet.puzzle, heading), :writable)
      folder.remove(key_name)
    })
  })
}

pub fn save_summary(folder: io.Folder, sheets: [Sheet], lesson: Lesson, title: Str, seed: Int) {
  // It saves only the summary of these sheets, under its own name.
  claim never uses files except [file_changes.save_many, stage_page]
  claim never uses SaveBatch.stage except [stage_page]
  claim before stage_page(_, _, name, page, _) {
    name == "summary.svg" and page == summary.draw(sheets, lesson, title, seed)
  }

  page = summary.draw(sheets, lesson, title, seed)
  file_changes.save_many((edit batch) => {
    stage_page(edit batch, folder, summary.file_name, page, :writable)
  })
}
