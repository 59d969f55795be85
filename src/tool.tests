// Helpers for the tests that run the real main on a simulated machine.
import server/scenarios { CommandResult, main_host, read_file }
import ./main
import ./puzzle { Numbers }
import ./reading { puzzle_on }

pub const small = "--facts 6x7 --numbers 6,7 --out out"

pub fn with_tool(scene: fn()) { scenarios.run(main.main, autostart: false, scene) }

pub fn page(name: Str) -> Text {
  read_file("out/{name}.svg") else panic("{name} wasn't saved")
}

pub fn numbers_on(sheet: Int) -> Numbers { puzzle_on(page("sheet-{sheet}")).numbers }

// Returns every file with its contents, and every folder.
pub fn disk_contents() -> (Map<Text, List<u8>>, Map<Text, Bool>) {
  main_host().edit_disk(disk => (copy disk.files, copy disk.folders))
}

// The result of a run that succeeds, and prints these lines and then the line on its seed.
pub fn success(lines: Str, seed: Int = 1) -> CommandResult {
  CommandResult { stdout: "{lines}\nTo make the same puzzles again, use --seed {seed}.\n" }
}

// Returns the "Saved" lines of the first sheets, each of which has one of the facts.
pub fn saved_lines(sheets: Size, facts: Size) -> Text {
  List
    .filled_by(sheets, at => {
      "Saved sheet-{at + 1}.svg and key-{at + 1}.svg, with 1 of your {facts} facts."
    })
    .join("\n")
}
