// The notice says why the last move couldn't be made, or what it did. Its sentences are in
// wording.stet. game.stet clears it at each move, so a move's own notice is shown afterward.
import ./rules/attempt { Refusal }
import ./wording

pub var text = ""

pub fn show(sentence: Str) { @text = sentence }

pub fn show_refusal(reason: Refusal) { show(wording.refusal(reason)) }

pub fn clear() { @text = "" }
