import ./chant
import ./samples
import ./word { Mark }

test "the closings line up under their notes" {
  expect render(Psalm { ..samples.shepherd(), title: "Psalm 23" }) == """
    Psalm 23
    Tone 8G
      C: ^D (C) (C) ~C *
      C: B C ^A (G) (G) ~G

                                         ^D   ~C
    1                   The Lord is my | shep-herd; *
                                         B C    ^A   ~G
                         therefore can | I lack noth-ing.

                                         ^D  ~C
    2      He shall feed me in a green | pas-ture, *
                                         B    C  ^A  ~G
       and lead me forth beside the wa-| ters of com-fort.

    """
}

test "a flagged line is printed with its reason and its hand marks" {
  var source = samples.psalm_of(["Praise the Lord * Amen", "* O Melchizedek"])
  source.verses[0].edit_value(each => each.second[0].marks.push(Mark { kind: :bar, letter: 1 }))
  source.verses[0].edit_value(each => each.second[0].marks.push(Mark { kind: :accent, letter: 0 }))
  expect render(source).lines()[4..].join("\n") == """
                      ^D~C
    1    Praise the | Lord *
                  ^
                  A-| men
       ! too short: the closing needs 3 syllables

    2 *
       ! half of the verse is missing: put * between its halves
       O Melchizedek
       ! "Melchizedek" needs its syllables and stresses
    """
}

test "a long recitation wraps early, and a short syllable makes room for its note" {
  verse = "Yea, though I walk through the valley of the shadow of death, I will fear no evil"
  rows = render(samples.psalm_of([verse])).lines()
  expect rows[4].words().list() == ["1", "Yea,", "though", "I"]
  expect rows[6].trim()
    == "walk through the valley of the shadow of death, I will fear no | e- vil *"
}

test "a page never ends inside a verse" {
  verse = "Praise the Lord * for he is good."
  pages =
    render(samples.psalm_of(List.filled(30, verse))).split_text(form_feed).map(page => copy page)
  expect pages.size == 3
  expect pages.all(page => page.lines().size <= page_height and page.ends_with("good.\n"))
}

test "a file can't send control codes to the terminal through its sheet" {
  expect not render(Psalm { ..Psalm.new(), title: "a\x1b[2J" }).contains("\x1b")
}

const vocabulary = [
  "the", "o", "lord,", "salvation", "everlasting", "loving-kindness", "mercy", "σοφία", "詩篇",
]

type Pick = Size where it < 9

// The vocabulary is in lower case, and the tones' pitches begin with a capital.
fn sung_letters(text: Str) -> List<Char> { text.chars.filter(char => unicode.is_letter(char)) }

test "any sheet has each word once and in order, in the page, with its bars in one column" (
  verses: List<(List<Pick>, List<Pick>)>,
  tone: u8,
) {
  texts = verses.map(((first, second)) => {
    [first, second].map(picks => picks.map(pick => vocabulary[pick]).join(" ")).join(" * ")
  })

  var source = samples.psalm_of(texts.map(text => text[..]))
  source.choose_chant(chant.tones[tone % chant.tones.size])

  printed = render(source)
  rows = printed.lines()[3..].filter(row => not row.has('!') and row == row.lower_ascii())
  expect sung_letters(rows.join("")) == sung_letters(texts.join(""))
  expect printed.lines().all(row => unicode.display_width(row) <= page_width)

  bars = rows.filter(row => row.has('|')).map(row => unicode.display_width(row.cut('|').0))
  expect bars.size == source.halves().size - source.flagged().size
  expect bars.all(column => column == bars[0])
}
