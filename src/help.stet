// The list of keys and marks that ? opens.
import extra/term_ui as ui
import ./details
import ./theme

const entries = [
  ("arrows, h j k l", "move"),
  ("Shift-arrows, H J K L", "move by a screenful, as PgUp and PgDn do"),
  ("Home End, 0 $", "first and last column"),
  ("g G", "first and last plant"),
  ("- +", "zoom out to bands, and back in to letters"),
  ("d", "dim what matches the consensus"),
  ("w", "widen the names, or put them back"),
  ("/", "find a plant by name"),
  ("p c", "go by this plant's own numbering, or to a column"),
  ("1 2", "choose the two groups to compare"),
  ("n N", "next and previous column that separates them (◆)"),
  ("e", "the minimum of known letters per group for a ◆"),
  ("m", "list the ◆ and ◇ columns"),
  ("s", "list the suspects, whose letters spoil a ◇"),
  ("t", "the most plants to set aside for a ◇"),
  ("x X", "set this plant aside or back, and bring all back"),
  ("q", "quit"),
]

const ties = "A tied consensus is highlighted, and shown as the code for the tied letters: R=AG Y=CT S=CG W=AT K=GT M=AC B=CGT D=AGT H=ACT V=ACG N=ACGT."

pub const width = 76

// The rows of the help's dialog: one for each entry, five for the rest of `show` and two for the
// border. The view goes by this to keep the help clear of the counts. So a new entry raises the 27
// rows that NOTES.md gives for that, and the help already fills a standard terminal's 24.
pub const height = entries.size + 5 + 2

pub fn show() {
  for (typed, effect) in entries {
    ui.row(() => {
      ui.label(typed, style: theme.strong, width: :fixed(23))
      ui.label(effect)
    })
  }

  ui.separator()
  ui.label("◆ separates the groups  ◇ nearly does  x set aside  + in both groups")
  ui.text(ties)
  ui.styled_text(details.legend())
}
