// The answer to `look`.
part of show

// Describes the arms, and counts the boats.
pub fn Show.summary(self) -> Text {
  var lines = List<Text>()
  for arm in @arms() {
    held = @sky.held_count(arm)
    lines.push("{arm} {@name(arm)}: {held} held, {@sky.boats_of([arm]) - held} due")
  }

  for act in @acts {
    verb = if act.is_connecting() { "connecting to" } else { "juggling" }
    lines.push("{@names_in(act.pattern)}, {verb} {notation.text(act.pattern)}")
    if act.proposal is some(proposal) {
      waiting = proposal.waiting_for.map(arm => @name(arm)).join(" & ")
      lines.push("  waiting for {waiting} to agree to {notation.text(proposal.pattern)}")
    }
  }

  held = @sky.places.count(place => place is :held(_))
  flying = @sky.places.count(place => place is :flying(_))
  lines.push("Boats: {held} held, {flying} flying, {@sky.afloat_count()} afloat.")
  lines.join("\n")
}
