// Starting with another psalm's taught words and chants, by --borrow.
import tasks
import server/scenarios { read_file, run_command, write_file }
import ./chant { Chant }
import ./psalm { Psalm }
import ./word { Reading }
import ./testing/machine { end_desk, leave, open_desk, press, rescued_name, saved_psalm, with_desk }
import ./testing/samples { shepherd_verse }

test "borrowing adds words and chants, and replaces none" {
  ours = Chant { ..chant.tones[0], name: "Ours" }
  theirs = Chant { ..chant.tones[1], name: "Theirs" }
  var borrower = Psalm { ..Psalm.new(), own_chants: [ours] }, lender = samples.shepherd()
  borrower.taught["og"] = Reading { stresses: [0] }
  lender.taught = Map.of_pairs([("og", Reading {}), ("sihon", Reading { breaks: [2] })])
  lender.own_chants = [Chant { ..theirs, name: "Ours" }, theirs]

  borrower.borrow_from(lender)
  expect borrower.own_chants == [ours, theirs] and borrower.verses.is_empty()
  expect borrower.taught.values() == [Reading { stresses: [0] }, Reading { breaks: [2] }]
}

// Makes 110.json, which has been taught "Dóminus".
fn teach_dominus() {
  teacher = open_desk("110.json")
  teacher.type_text("O Dóminus\r\rw\r")
  end_desk(teacher, :quit)
}

test "a new psalm borrows the words that another was taught" with scenarios {
  with_desk(() => {
    teach_dominus()
    press(open_desk("111.json --borrow 110.json"), "Et Dóminus", "Et | Dó-mi-nus")
    expect run_command("111.json --borrow list").stderr.contains("can't borrow")
    expect run_command("23.json --print --borrow 110.json").exit_code == 2
  })
}

test "her own chant is borrowed with its intonation and its flex" with scenarios {
  with_desk(() => {
    ours = Chant { ..chant.tones[2], name: "Ours" }
    write_file("110.json", Psalm { ..samples.shepherd(), own_chants: [ours] }.to_json())
    end_desk(open_desk("23.json --borrow 110.json"), :ctrl_c)
    expect saved_psalm("23.json").own_chants == [ours]
  })
}

test "what's borrowed counts as a change, so it's rescued if the file is emptied" with scenarios {
  with_desk(() => {
    teach_dominus()

    shepherd = samples.psalm_of([shepherd_verse])
    write_file("p.json", shepherd.to_json())
    desk = open_desk("p.json --borrow 110.json")
    _ = tasks.sleep(1s)
    write_file("p.json", "")
    expect leave(desk, :quit) == 1 and read_file("p.json") == ""

    rescued = saved_psalm(rescued_name(desk) else panic("no copy was named"))
    expect rescued.verses == shepherd.verses and rescued.taught.keys() == ["dóminus"]
  })
}
