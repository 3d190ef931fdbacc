// What the passengers say of a new pattern.
part of show

const cheers: List<Text> = [
  "Hooray!",
  "Again, again!",
  "I can see my house!",
  "Bravo, bravo!",
  "Hold on to your hats!",
  "Higher!",
  "Wheeee!",
]

fn Show.seek_applause(edit self, pattern: Pattern) {
  if not @audience.watch(pattern) { return }
  boat = @sky.places.find_where(place => place.keeper() is some(arm) and pattern.rows.has(arm))
    else panic("a pattern that's worth watching has a boat")
  count = @audience.seen_count()
  @announce(
    pattern.arms(),
    `\o/ \o/ \o/  `
      + "The passengers cheer for {@names_in(pattern)}: they've never seen {notation.text(pattern)}!",
  )
  @announce(
    pattern.arms(),
    "\"{cheers[count % cheers.size]}\" shouts someone aboard {fleet.name(boat)}. Patterns seen: {count}.",
  )
}
