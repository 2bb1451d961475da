// If the first half of a double click closes a dialog or a toast, the second lands on whatever was
// behind it. The trunk and the wheel ignore that half, since what they do can't be undone.

pub live may_be_under_way = wait_out.running

pub action wait_out() {
  restart if running

  await sleep(500ms)
}
