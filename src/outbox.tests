import tasks

test "a guest is dropped just when they're behind by both limits, and hears all that came before" {
  (lines, delay) = (each(255, 256, 1000), each(5s, 5001ms))
  var outbox = Outbox()
  for _ in 0..lines { outbox.add(Line("x".repeat(1023))) }
  _ = tasks.sleep(delay)
  for _ in 0..2 { outbox.add(Line("more")) }

  is_dropped = lines >= 256 and delay > 5s
  var heard = ""
  while not outbox.is_empty() {
    output = outbox.take_output()
    expect output.text.size <= 257 << 10
    expect output.is_last == (is_dropped and outbox.is_empty())
    heard.add(output.text)
  }

  expect heard[lines * 1024..]
    == if is_dropped { "You fell too far behind.\n" } else { "more\nmore\n" }
}
