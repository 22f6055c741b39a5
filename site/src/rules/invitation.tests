import ./samples

test "any title and balance survive the trip" (title: contest.Name, at: Balance) {
  sent = Invitation { show: Contest { ..samples.pets, title }, at }
  expect unpack(sent.packed()) == sent
}

test "a link that breaks a limit is refused" {
  honest = json.encode(Invitation { show: samples.suitors, at: balance.even })
  (from, to) = each(("[10,4,3]", "[11,4,3]"), ("[1,1,1]", "[0,0,0]"), ("sapphire", "ruby"))
  expect unpack(codec.base64_url(honest.replace(from, to))) is none
}
