// The proofs would allow spare letters that are never used again.
test "there are only as many letters as were ever queued at once" (steps: List<Bool>) {
  var letters = Letters<Int>.new(), mailbox: Mailbox = 0, queued = 0, most_queued = 0
  for is_send in steps {
    if is_send {
      newest = letters.open(0)
      if queued > 0 { letters.join(mailbox, newest) }
      (mailbox, queued) = (newest, queued + 1)
    } else if queued > 0 {
      _ = letters.pop(mailbox)
      queued -= 1
    }

    most_queued = max(most_queued, queued)
    expect letters.letters.size == most_queued
  }
}
