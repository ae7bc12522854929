// The notice says why the last move couldn't be made, or what it did. Its sentences are in
// wording.stet.
import ./game
import ./rules/attempt { Refusal }
import ./wording

// A notice lasts until the leaves or marks next change, as Undo or another tab can make them.
data Notice { text: Text, revision: Int }

var latest: Notice? = none

// It's usually empty.
pub live text: Text = if @latest is some(latest) and latest.revision == game.revision {
  latest.text
} else {
  ""
}

pub fn show(text: Str) { @latest = Notice { text, revision: game.revision } }

pub fn show_refusal(reason: Refusal) { show(wording.refusal(reason)) }

pub fn clear() { @latest = none }
