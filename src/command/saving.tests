// What a whole run leaves in its folder. src/pair.tests tries every fault of a save.
import server/scenarios {
  CommandResult, check_concurrent, main_host, read_file, read_file_bytes, run_command, write_file,
}
import ../main { names_in, sizes_in, with_tool }

test "it saves in the folder that's named, or says why it can't" with scenarios {
  with_tool(() => {
    expect run_command("^ --out a/b").exit_code == 0
    expect read_file_bytes("a/b/sound.wav")?.size == 44 + 7 * 128_000 * 4
    expect read_file_bytes("a/b/card.svg") is some(card) and card.starts_with("<svg")
    write_file("taken", "")
    refused = run_command("^ --out taken")
    expect refused.exit_code == 1 and refused.stdout == "" and refused.stderr.contains("taken")
  })
}

test "the card has the title of what was played" with scenarios {
  with_tool(() => {
    for (arguments, title) in [("^", "Your Ascent"), ("-e safe", "A Safe Ascent")] {
      expect run_command(arguments).exit_code == 0
      expect read_file_bytes("ascent/card.svg") is some(card) and card.contains(">{title}</text>")
    }
  })
}

test "two runs at once leave the card and the sound of one of them" with scenarios {
  with_tool(() => check_concurrent("^ -b nothing", "^^^^^^^. -b nothing"))
}

test "a run clears away the drafts that a killed one left" with scenarios {
  with_tool(() => {
    write_file("p/sound.wav", "an old sound\n")
    write_file("p/.card.svg.draft", "half a card")
    write_file("p/.sound.wav.draft", "half a sound")
    ran = run_command("/ --out p")
    expect ran.exit_code == 0 and ran.stderr == ""
    expect ran.stdout.ends_with("Saved card.svg and sound.wav in p.\n")
    expect names_in("p") == ["card.svg", "sound.wav"]
    expect sizes_in("p").1 == 44 + 12 * 128_000 * 4
  })
}

test "a run that fills the disk leaves the last ascent as it was" with scenarios {
  with_tool(() => {
    expect run_command("^").exit_code == 0
    old_pair = sizes_in("ascent")
    main_host().edit_disk(disk => { disk.free_bytes = 1_000_000 })
    expect run_command("/").exit_code == 1
    expect sizes_in("ascent") == old_pair
  })
}

test "if a folder has either file's name, the message names it and nothing changes" with scenarios {
  with_tool(() => {
    (blocked, other) = each(("sound.wav", "card.svg"), ("card.svg", "sound.wav"))
    write_file("p/{blocked}/kept", "kept")
    write_file("p/{other}", "old")
    expect run_command("/, --out p") == CommandResult {
      exit_code: 1,
      stderr: "lunch: can't save \"p/{blocked}\": it's a folder\n",
    }

    expect names_in("p") == ["card.svg", "sound.wav"]
    expect read_file("p/{blocked}/kept") == "kept" and read_file("p/{other}") == "old"
  })
}

test "whatever fails, a card is never left beside another ascent's sound" with scenarios {
  with_tool(() => {
    (first, second) = ("^ -b nothing", "^^^^^^^. -b nothing")
    expect run_command("{second} -o apart").exit_code == 0
    expect run_command(first).exit_code == 0
    (old_pair, new_pair) = (sizes_in("ascent"), sizes_in("apart"))
    expect old_pair.0 != new_pair.0 and old_pair.1 != new_pair.1

    exit_code = simulate(() => run_command(second).exit_code)
    pair = sizes_in("ascent")
    expect pair == new_pair or exit_code != 0 and (pair == old_pair or pair.0 is none)
  })
}
