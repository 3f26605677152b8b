import json
import test_tabs { BrowserTab, css, open_blank_tab }
import ./rules/script { Script, Sequence }
import ./rules/sentence { Sentence }
import ./rules/wording { Wording }

// Opens the page on a script of one sequence, whose sentences are written for the left side.
pub fn open_with(texts: [Str]) -> BrowserTab {
  sentences = List.filled_by(texts.size, i => {
    Sentence { id: i + 1, written_on: :left, wording: Wording { text: texts[i] } }
  })

  open_on(sentences)
}

pub fn open_on(sentences: List<Sentence>) -> BrowserTab {
  script = Script { title: "Test", sequences: [Sequence { id: 1, title: "Legs", sentences }] }
  tab = open_blank_tab()
  tab.visit("/")
  tab.store(:unsent, "script", json.encode(script))
  tab.reload()
  tab
}

// What's in the fields of one column of the first sequence. `side` is "Left" or "Right".
pub fn column(tab: BrowserTab, side: Str) -> List<Text> {
  rows = tab.count(css("section[aria-label='Sequence 1'] .copies"))
  List
    .filled_by(rows, i => "{side} 1.{i + 1}")
    .filter(it => tab.is_visible(it))
    .map(it => tab.value(it))
}

// The same, with every sentence kept to the left.
pub fn open_left_only(texts: [Str]) -> BrowserTab {
  tab = open_with(texts)
  for row in 1..=texts.size { tab.click("Left only, 1.{row}") }
  tab
}

// What shows under each copy, row by row.
pub fn credits(tab: BrowserTab) -> List<Text> { tab.texts(css(".credits li")) }
