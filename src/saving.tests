// What the command does to the files that are already there, even on a failing disk.
import file_details
import server/scenarios {
  check_concurrent, main_host, read_file, run_command, set_disk_fault, write_file,
}
import ./tool { disk_contents, page, small, with_tool }

test "a folder that can't be made is reported" with scenarios {
  with_tool(() => {
    write_file("out", "a file")
    failed = run_command(small)
    expect failed.exit_code == 1
      and failed.stdout == ""
      and failed.stderr.starts_with("cages: \"out\"")
  })
}

fn set_mode(name: Str, mode: Int) {
  main_host().edit_disk(disk => {
    with Fs, Disk, FileInfo, FileControl = edit disk { file_details.chmod("out/{name}.svg", mode) }
  })
}

fn mode_of(name: Str) -> Int? {
  main_host().edit_disk(disk => {
    with Fs, Disk, FileInfo, FileControl = edit disk {
      file_details.metadata("out/{name}.svg", false)?.mode
    }
  })
}

test "private pages stay private when they're replaced" with scenarios {
  names = ["sheet-1", "key-1", "summary"]
  with_tool(() => {
    _ = run_command("{small} --sheets all --seed 1")
    for name in names { set_mode(name, 0o600) }
    expect run_command("{small} --sheets all --seed 2").exit_code == 0
    for name in names {
      expect page(name).contains("seed 2") and mode_of(name) == 0o600
    }
  })
}

type Mode = Int where 0 <= it <= 0o777

// Each page is missing at first, or has a mode of its own.
test "every page keeps its permissions, and a new one gets the usual ones" (
  modes: (Mode?, Mode?, Mode?, Mode?, Mode?),
) with scenarios {
  umask = each(0o022, 0o077)
  pages = Map.of_pairs([
    ("sheet-1", modes.0),
    ("key-1", modes.1),
    ("sheet-2", modes.2),
    ("key-2", modes.3),
    ("summary", modes.4),
  ])

  with_tool(() => {
    main_host().edit_disk(disk => { (disk.default_umask, disk.ignores_modes) = (umask, true) })
    for name, before in pages {
      mode = before else continue
      write_file("out/{name}.svg", "old")
      set_mode(name, mode)
    }

    expect run_command("--facts 6x7 --size 3 --sheets 2 --seed 1 --out out").exit_code == 0
    expect disk_contents().0.size == pages.size
    for name, before in pages {
      expect page(name) != "old" and mode_of(name) == (before else (0o666 & ~umask))
    }
  })
}

test "a read-only key is replaced, and stays read-only" with scenarios {
  with_tool(() => {
    _ = run_command("{small} --seed 1")
    set_mode("key-1", 0o400)
    expect run_command("{small} --seed 2").exit_code == 0
    expect page("key-1").contains("seed 2") and mode_of("key-1") == 0o400
  })
}

test "a sheet that can't be replaced keeps its old key" with scenarios {
  with_tool(() => {
    write_file("out/sheet-1.svg/in the way", "mine")
    write_file("out/key-1.svg", "old")
    before = disk_contents()
    failed = run_command(small)
    expect failed.exit_code == 1 and failed.stdout == "" and failed.stderr.contains("sheet-1.svg")
    expect disk_contents() == before
  })
}

test "a disk that fills up changes only the pages that were said to be saved" with scenarios {
  var outcomes = Set<Size>()
  for room in 0..12_000 by 750 {
    with_tool(() => {
      names = ["sheet-1", "key-1", "sheet-2", "key-2"]
      for name in names { write_file("out/{name}.svg", "old") }
      main_host().edit_disk(disk => { disk.free_bytes = room })
      run = run_command("{small} --sheets 2 --seed 1")

      saved = run.stdout.count("Saved ")
      expect run.exit_code == if saved == 2 { 0 } else { 1 }
      for at, name in names { expect (page(name) != "old") == (at < 2 * saved) }
      expect disk_contents().0.size == names.size
      outcomes.add(saved)
    })
  }

  expect outcomes == Set.of([0, 1, 2])
}

test "a summary that can't be written leaves the old one as it was" with scenarios {
  var outcomes = Set<(Bool, Bool)>()
  for room in 0..9_000 by 500 {
    with_tool(() => {
      write_file("out/summary.svg", "old")
      main_host().edit_disk(disk => { disk.free_bytes = room })
      run = run_command("{small} --sheets all --seed 1")

      (has_sheet, has_summary) =
        (run.stdout.contains("Saved sheet"), run.stdout.contains("Saved summary"))
      expect run.exit_code == if has_summary { 0 } else { 1 }
      expect (page("summary") != "old") == has_summary
      expect disk_contents().0.size == if has_sheet { 3 } else { 1 }
      outcomes.add((has_sheet, has_summary))
    })
  }

  expect outcomes == Set.of([(false, false), (true, false), (true, true)])
}

test "a run that stops early, after it has saved a sheet, leaves the old summary as it was"
    with scenarios {
  with_tool(() => {
    write_file("out/summary.svg", "old")
    write_file("out/sheet-2.svg/in the way", "mine")
    failed = run_command("--facts 6x7,6x6 --numbers 6,7 --sheets all --seed 1 --out out")
    expect failed.exit_code == 1 and failed.stdout.count("Saved ") == 1
    expect page("summary") == "old"
  })
}

test "a folder in the summary's place is reported, and left alone" with scenarios {
  with_tool(() => {
    write_file("out/summary.svg/in the way", "mine")
    failed = run_command("{small} --sheets all")
    expect failed.exit_code == 1 and failed.stderr.contains("summary.svg")
    expect not failed.stdout.contains("summary")
      and read_file("out/summary.svg/in the way") == "mine"
  })
}

test "a run that can't save its summary prints nothing after its sheets' lines" with scenarios {
  with_tool(() => {
    write_file("out/summary.svg/notes.txt", "mine")
    failed = run_command("--facts 6x7,7x8 --numbers 6-9 --sheets all --seed 1 --out out")
    expect failed.exit_code == 1 and failed.stderr.contains("summary")
    expect failed.stdout == "Saved sheet-1.svg and key-1.svg, with 2 of your 2 facts.\n"
  })
}

test "a failing disk never leaves an old key beside a new sheet" with scenarios {
  for healthy_calls in 0..12 {
    with_tool(() => {
      _ = run_command("{small} --seed 1")
      set_disk_fault(:error_after(healthy_calls), optional: true, checks_next_run: false)
      second = run_command("{small} --seed 2")
      set_disk_fault(:ok)

      is_new = page("sheet-1").contains("seed 2")
      if read_file("out/key-1.svg") is some(key) { expect key.contains("seed 2") == is_new }
      if second.exit_code == 0 { expect is_new and page("key-1").contains("seed 2") }
    })
  }
}

test "one failed change, whichever it is, never leaves a key beside the wrong sheet"
    with scenarios {
  var outcomes = Set<(Bool, Bool)>()
  for healthy_changes in 0..20 {
    with_tool(() => {
      _ = run_command("{small} --seed 1")
      main_host().edit_disk(disk => { disk.failing_changes = [healthy_changes] })
      _ = run_command("{small} --seed 2")

      (is_new, key) = (page("sheet-1").contains("seed 2"), read_file("out/key-1.svg"))
      if key is some(text) { expect text.contains("seed 2") == is_new }
      outcomes.add((is_new, key is not none))
    })
  }

  expect outcomes.has((false, true)) and outcomes.has((true, true))
}

test "two runs at once don't mix a sheet of one with a key of the other" with scenarios {
  with_tool(() => check_concurrent("{small} --seed 1", "{small} --seed 2"))
}

test "two runs at once don't mix a summary of one with the sheets of the other" with scenarios {
  options = "--facts 6x7,6x6 --numbers 6,7 --sheets all --out out"
  with_tool(() => check_concurrent("{options} --seed 1", "{options} --seed 2"))
}
