// Files that were saved before chants had an intonation and a flex.
import server/scenarios { run_command, start_command, write_file }
import ./chant { Chant }
import ./psalm { Psalm }
import ./testing/key
import ./testing/machine { end_desk, press, saved_psalm, with_desk }
import ./testing/samples

// The psalm as the desk saved it before chants had an intonation and a flex.
fn old_file(source: Psalm) -> Text {
  bare = Psalm { ..source, chant: Chant { ..source.chant, intonation: [], flex: [] } }
  saved =
    bare.to_json().replace(`,"intonation":[],"flex":[]`, "").replace(`,"intoned":"no_verse"`, "")
  expect not saved.contains("inton") and not saved.contains("flex")
  saved
}

test "an old file's built-in tone gains an intonation and a flex, and her own chants don't" {
  tone = chant.tones[each(0..chant.tones.size)]
  expect Psalm.from_json(old_file(Psalm { ..Psalm.new(), chant: tone })).chant == tone

  ours = Chant { name: each("Ours", tone.name[..]), first: tone.first, second: tone.second }
  opened = Psalm.from_json(old_file(Psalm { ..Psalm.new(), chant: ours, own_chants: [ours] }))
  expect opened.chant == ours and opened.own_chants == [ours]

  altered = Chant { name: tone.name, first: tone.second, second: tone.first }
  expect Psalm.from_json(old_file(Psalm { ..Psalm.new(), chant: altered })).chant == altered
}

test "an old file prints as it did, and its tone has an intonation and a flex" with scenarios {
  with_desk(() => {
    verse = "He shall defend thee under his wings, and thou shalt be safe under his feathers"
      + " * I will set him up."
    write_file("91.json", old_file(Psalm { ..samples.psalm_of([verse]), chant: chant.tones[2] }))

    expect run_command("91.json --print").stdout == """
      Tone 2
        F: ^G (F) (F) ~F *
        F: E ^C (D) (D) ~D

      1                                              He shall defend
                                                                       ^G    ~F
              thee under his wings, and thou shalt be safe under his | feath-ers *
                                                                       E   ^C~D
                                                          I will set | him up.

      """

    desk = start_command("91.json", has_terminal: true)
    press(desk, "", "Tone 2")
    press(desk, "o{key.left.repeat(9)}f", "wings, †")
    end_desk(desk, :ctrl_c)
    expect samples.singing(saved_psalm("91.json"), :flex)
      == "He=C shall=D de fend thee un der his | wings,=^F~D"
  })
}
