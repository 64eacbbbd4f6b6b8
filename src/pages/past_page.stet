// Each wording that a paragraph has had, newest first.
import zone { Zone }
import extra/tui { Run }
import ../aged { Shift }
import ../labels
import ../look
import ../occasion { Occasion }
import ../operator
import ../past { Transfer, Version }
import ../store { Duty }
import ./listing { differing_words }
import ./page { Block, Page, aside, line }

// `on_duty` is the shift that's still a draft.
pub fn build(versions: [Version], on_duty: Shift, zone: Zone) -> Page {
  if versions.is_empty() { return Frozen.of([line("It has no words yet.")]) }
  var blocks = List<Block>()
  for at, version in reverse versions {
    blocks.append(wording_blocks(version.wording, versions.get(at - 1)?.wording))
    blocks.push(aside("", given_label(version.given, on_duty, zone)))
    blocks.append(confirmation_blocks(version.confirmations))
    for transfer in reverse version.transfers { blocks.push(aside("", transfer_label(transfer))) }
    for shift in reverse version.lost {
      blocks.push(line("Shift {shift}'s note can't be read.", look.warning))
    }

    if at > 0 { blocks.push(line("")) }
  }

  Frozen.of(blocks)
}

fn wording_blocks(wording: Str, before: Str?) -> List<Block> {
  margin = look.margin_word("wording", look.accent)
  was = before else return [Block { margin, body: [Run { text: wording }] }]
  [
    Block { margin, body: differing_words(was, wording, :added) },
    Block { margin: look.margin_word("was"), body: differing_words(was, wording, :removed) },
  ]
}

fn given_label(given: Occasion, on_duty: Shift, zone: Zone) -> Text {
  duty = given.duty
  if duty.shift == on_duty { return "Worded {given.label()}, still a draft, not signed" }

  label = labels.worded_label(given, zone)
  if duty.is_signed { return label }
  if given.operator() is none {
    "{label}, shift {duty.shift} not signed"
  } else {
    "{label}, not signed"
  }
}

fn confirmation_blocks(confirmations: [Duty]) -> List<Block> {
  last = confirmations.last() else return []
  counts = operator.tally(confirmations.map(duty => duty.operator))
    .map(((name, count)) => "{name} {count.with_commas()}")
  [
    aside(
      "",
      "Confirmed in {confirmations.size.with_noun("shift", "shifts")}: {counts.join(", ")}",
    ),
    aside("", "Last confirmed by {last.operator} in shift {last.shift}"),
  ]
}

fn transfer_label(transfer: Transfer) -> Text {
  verb = if transfer.is_copy { "Copied" } else { "Moved" }
  "{verb} from {transfer.from} to {transfer.to} {transfer.occasion.label()}"
}
