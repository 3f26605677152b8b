// How page tests open the page, and read back what it shows.
import json
import test_tabs { BrowserTab, css, open_blank_tab }
import ./rules/fixtures { sequence_of }
import ./rules/script { Script, Sequence }
import ./rules/sentence { Sentence }

// Opens the page on a script of one sequence, which has these rows.
pub fn open_on(sentences: List<Sentence>) -> BrowserTab {
  script = Script { title: "Test", sequences: [Sequence { id: 1, title: "Legs", sentences }] }
  tab = open_blank_tab()
  tab.visit("/")
  tab.store(:unsent, "script", json.encode(script))
  tab.reload()
  tab
}

// Opens the page with these sentences written on the left, and mirrored.
pub fn open_with(texts: [Str]) -> BrowserTab { open_on(sequence_of(texts).sentences) }

// Opens the page with these sentences, and keeps every one to the left.
pub fn open_left_only(texts: [Str]) -> BrowserTab {
  tab = open_with(texts)
  for row in 1..=texts.size { tab.click("Left only, 1.{row}") }
  tab
}

// What's in the fields of one column of the first sequence. `side` is "Left" or "Right".
pub fn column(tab: BrowserTab, side: Str) -> List<Text> {
  rows = tab.count(css("section[aria-label='Sequence 1'] .copies"))
  List
    .filled_by(rows, i => "{side} 1.{i + 1}")
    .filter(it => tab.is_visible(it))
    .map(it => tab.value(it))
}

// What shows under each copy, row by row.
pub fn credits(tab: BrowserTab) -> List<Text> { tab.texts(css(".credits li")) }

// What shows under the copies in the first column.
pub fn first_credits(tab: BrowserTab) -> List<Text> {
  tab.texts(css(".copy:first-child .credits li"))
}

// The outline's labels: the client's left from head to foot, and then her right.
pub fn outline(tab: BrowserTab) -> List<Text> { tab.texts(css(".label")) }
