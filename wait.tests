fn waited(frames: Size, each_frame: Urgency) -> Wait {
  var wait = Wait.new()
  for _ in 0..frames { wait = wait.longer(each_frame) }
  wait
}

test urgency {
  0, 1        => 1
  0, 1020     => 2
  0, 65_280   => 16
  9, 1020     => 20
  255, 65_280 => 4096
}

test "priority grows with each frame, even as urgency falls" {
  var wait = waited(1, max_urgency)
  expect wait.priority() == 4097
  wait = wait.longer(1)
  expect wait.priority() == 4101
}

test "the faintest change overtakes the most urgent new one after 64 frames" {
  newest = waited(1, max_urgency)
  expect waited(63, 1).priority() < newest.priority() < waited(64, 1).priority()
}
