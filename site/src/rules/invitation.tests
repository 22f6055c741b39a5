import ./samples

test "any title and balance survive the trip" (title: contest.Name, at: Balance) {
  sent = Invitation { show: Contest { ..samples.pets, title }, at }
  expect unpack(sent.packed()) == sent
}

test "a link that breaks a limit is refused" {
  honest = json.encode(Invitation { show: samples.suitors, at: balance.even })
  (from, to) = each(("[10,4,3]", "[11,4,3]"), ("[1,1,1]", "[0,0,0]"), ("sapphire", "ruby"))
  expect unpack(codec.base64_url(honest.replace(from, to))) is none
}

test "any friends survive the trip" (friends: contest.Friends) {
  sent = Invitation { show: Contest { ..samples.pets, friends }, at: balance.even }
  expect unpack(sent.packed()) == sent
}

fn with_friends(count: Size, parts: Str) -> Invitation? {
  friends = List.filled(count, `{"name":"Ann","at":{"parts":` + parts + "}}").join(",")
  honest = json.encode(Invitation { show: samples.suitors, at: balance.even })
  unpack(codec.base64_url(honest.replace(`"friends":[]`, `"friends":[` + friends + "]")))
}

test "a link with nine friends, or with an impossible balance for one, is refused" {
  expect with_friends(8, "[7,2,1]")?.show.friends.size == 8
  expect with_friends(9, "[7,2,1]") is none
  expect with_friends(1, each("[0,0,0]", "[-1,2,1]", "[1,2]", "[1,2,3,4]", "[0.5,1,1]", "null"))
    is none
}
