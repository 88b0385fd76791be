fn share_quota(one: Str, other: Str) -> Bool {
  source_of(addr.parse(one)) == source_of(addr.parse(other))
}

test share_quota {
  "192.0.2.1", "192.0.2.1"                => true
  "192.0.2.1", "192.0.2.2"                => false
  "2001:db8:1:1::1", "2001:db8:1:ffff::2" => true
  "2001:db8:1::1", "2001:db8:2::1"        => false
  "192.0.2.1", "0:c000:201::"             => false
}
