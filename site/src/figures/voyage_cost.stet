// The sentence that sums up a voyage, on the screen and on paper.
import ../rules/voyage { Call }
import ../rules/wording

// Leaving a container ashore saves a lift, so the cost alone would flatter such a stow.
pub view VoyageCost(calls: [Call]) {
  "The voyage costs " <b>{wording.extra_lifts(calls.sum(call => call.extra_lifts()))}</b>
  if wording.undelivered(calls) is some(clause) { ", and {clause}" }
  "."
}
